.step { display: grid; grid-template-columns: 1fr 1fr auto; align-items: start; gap: 0.75rem }
.step button { margin-top: 1.75rem }

ol { display: grid; gap: 0.5rem; margin: 0; padding: 0 }
li { display: grid; grid-template-columns: 1fr minmax(4.5rem, auto); align-items: center; gap: 0.5rem; margin: 0 }
li :global(input) { width: 100% }
.badge { justify-self: end }

.booking { width: 28rem; max-width: 100vw }
.booking h2, .booking h3 { margin: 0 }
.party-row { justify-content: space-between }
.tip { display: flex; align-items: center; justify-content: space-between; gap: 0.75rem }
.tip button { flex: none; background: var(--background); box-shadow: 0 0 0 1px var(--border) }
.total { width: 100%; min-height: 2.75rem; font-size: 1.05rem }
.outcome { font-size: 0.85rem; text-align: center }

.booking { width: 28rem; max-width: 100vw }
.booking h2, .booking h3 { margin: 0 }
.party-row { justify-content: space-between }
.total { width: 100%; min-height: 2.75rem; font-size: 1.05rem }
.outcome { font-size: 0.85rem; text-align: center }

.lanes { display: grid; grid-template-columns: auto 1fr auto; gap: 0.35rem 0.75rem; margin: 0; padding: 0; font-size: 0.85rem }
.lanes li { display: grid; grid-column: 1 / -1; grid-template-columns: subgrid; align-items: center; margin: 0 }
.lanes span { color: var(--muted-foreground) }
.lane { display: flex; height: 1.5rem; overflow: hidden; border-radius: 6px; background: var(--shallow) }
.taken { background: var(--water) }
.joining { display: grid; place-content: center; background: var(--sun); color: var(--on-sun); font-weight: 600 }

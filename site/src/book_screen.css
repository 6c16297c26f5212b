.balance { padding: 0.4rem 1rem; border-radius: 2rem; background: var(--sun); color: var(--on-sun) }
.balance strong { font-size: 1.3rem }

.planner { display: grid; grid-template-columns: minmax(0, 1fr); gap: 1rem 1.5rem; align-items: start }
.planner h2 { margin: 0; font-size: 1rem }
.party { display: flex; flex-wrap: wrap; align-items: center; justify-content: space-between; gap: 0.5rem }

@media (min-width: 64rem) {
  .planner { grid-template: auto 1fr / 18rem minmax(0, 1fr) }
  .calendar { grid-area: 1 / 2 / 3 }
}

.best { --gap: 0.5rem }
.deal { justify-content: space-between; width: 100%; font-size: 0.85rem }

.own {
  order: 1;
  place-self: center;
  margin-top: 0.2rem;
  padding: 0 min(0.3rem, 12cqi);
  border-radius: 1rem;
  background: var(--sun);
  color: var(--on-sun);
  font-size: 0.72rem;
  font-weight: 600;
  line-height: 1.15rem;
}
.join { order: 3; margin-top: 0.2rem; color: var(--primary-text); font-size: 0.72rem; line-height: 1.15; text-decoration: underline }

/* A day that's this wide has room for it beside the date. */
@container (min-width: 6.75rem) {
  .own { position: absolute; top: 0.45rem; right: 0.25rem; place-self: auto }
}

.moving { width: 46rem; max-width: 100vw; padding: 0 }
h2, h3, p { margin: 0 }
h3 { font-size: 1rem }

/* The guests and the days scroll, while the points and the button stay in sight. */
form { display: flex; flex-direction: column; flex-wrap: nowrap; gap: 0; height: 100% }
form > div { padding: 0.75rem clamp(0.75rem, 3vw, 1.5rem) }
.choices { --gap: 0.5rem; flex: 1; align-content: start; overflow-y: auto; border-block: 1px solid var(--border) }
.verdict { --gap: 0.5rem; overflow-wrap: anywhere }
.moving :global(.form-error) { margin: 0 0.75rem 0.75rem }

@media (max-height: 30rem) {
  form { height: auto }
}

.party { display: grid; grid-template-columns: repeat(auto-fill, minmax(min(13rem, 100%), 1fr)); column-gap: 2rem; margin: 0; padding: 0; list-style: none }
.party li { margin: 0 }
label { display: flex; align-items: center; gap: 0.75rem; min-height: 2.75rem }
input { width: 1.3rem; height: 1.3rem; margin: 0; flex: none }
.name { flex: 1; overflow-wrap: anywhere }

.stats { grid-template-columns: repeat(3, 1fr); gap: 0.5rem; margin: 0 }
.stats > div { padding: 0.4rem 0.5rem }
dt { font-size: 0.85rem }
dd { font-size: 1.4rem }
.confirm { width: 100%; min-height: 2.75rem; font-size: 1.05rem }

.week, .days { display: grid; grid-template-columns: repeat(7, minmax(0, 1fr)); gap: 0.5rem }
.week { margin-bottom: 0.4rem; color: var(--muted-foreground); font-size: 0.8rem; text-align: center }
.days { --depth: 2rem; margin: 0; padding: 0; list-style: none }

li { position: relative; display: grid; grid-template-columns: minmax(0, 1fr); container-type: inline-size; min-height: 5.5rem; margin: 0; overflow: hidden; border: 1px solid var(--water); border-radius: var(--radius) }
li:has(.tile:enabled:hover) { border-color: var(--primary); box-shadow: 0 0 0 1px var(--primary) }
.past, .closed { --water: var(--border); --shallow: var(--muted); color: var(--muted-foreground) }

/* The water and a closed day's stripes stay below the text, so that it has an even ground. */
.basin { position: absolute; inset: auto 0 0; height: var(--depth) }
.closed .basin { background: repeating-linear-gradient(135deg, var(--secondary) 0 6px, transparent 0 12px) }

/* The mask cuts a row of ripples into the surface. */
.water {
  position: absolute;
  inset: auto 0 0;
  background: linear-gradient(var(--shallow) -1rem, var(--water) 1rem);
  mask: radial-gradient(9px 4px at 50% 0, transparent 95%, black) 0 0 / 18px 100%;
}

.date { position: absolute; top: 0.35rem; left: 0.35rem; width: 1.5rem; border-radius: 50%; font-size: 0.85rem; line-height: 1.5rem; text-align: center }
.today .date { background: var(--primary); color: var(--primary-foreground); font-weight: 700 }

.tile {
  position: relative;
  display: flex;
  flex-direction: column;
  align-items: center;
  justify-content: start;
  gap: 0;
  width: 100%;
  height: auto;
  padding: 1.9rem 0 calc(var(--depth) + 0.3rem);
  border: 0;
  background: none;
  outline-offset: -2px;
  text-align: center;
  white-space: normal;
  overflow-wrap: normal;
}
.tile:disabled { opacity: 0.7 }
.figure { display: flex; flex-wrap: wrap; align-items: baseline; justify-content: center; column-gap: 0.25rem }
strong { color: var(--figure, inherit); font-size: 1.45rem; line-height: 1.2 }
strong.long { font-size: 0.95rem }
small { color: inherit; font-size: 0.78rem; opacity: 0.8 }
.detail { max-width: 96%; font-size: min(0.78rem, 13.5cqi); line-height: 1.25; overflow-wrap: anywhere }
.waiting { order: 2; max-width: 100%; overflow-wrap: anywhere; margin-top: 0.2rem; font-size: 0.72rem; font-weight: 600; line-height: 1.15; opacity: 1 }
.turn { padding: 0.1rem min(0.4rem, 3cqi); border-radius: 0.4rem; background: var(--primary); color: var(--primary-foreground) }

@media (max-width: 48rem) {
  .week, .days { gap: 0.2rem }
  .days { --depth: 1.5rem }
  li { min-height: 4.5rem; border-radius: 7px }
  .date { top: 0.1rem; left: 0.1rem; width: 1.2rem; font-size: 0.72rem; line-height: 1.2rem }
  .tile { padding-top: 1.35rem; line-height: 1 }
  .figure { flex-direction: column; align-items: center }
  strong { font-size: min(1.15rem, 46cqi) }
  strong.long { font-size: min(0.72rem, 26cqi) }
  .unit { font-size: 0.65rem }
}

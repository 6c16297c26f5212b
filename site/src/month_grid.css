.week, .days { display: grid; grid-template-columns: repeat(7, minmax(0, 1fr)); gap: 0.5rem }
.week { margin-bottom: 0.4rem; color: var(--muted-foreground); font-size: 0.8rem; text-align: center }
.days { margin: 0; padding: 0; list-style: none }

li { position: relative; height: 5.5rem; margin: 0; overflow: hidden; border: 1px solid var(--water); border-radius: var(--radius) }
li:has(.tile:enabled:hover) { border-color: var(--primary); box-shadow: 0 0 0 1px var(--primary) }
.closed { background: repeating-linear-gradient(135deg, var(--secondary) 0 6px, transparent 0 12px) }
.past, .closed { --water: var(--border); --shallow: var(--muted); color: var(--muted-foreground) }

/* The mask cuts a row of ripples into the surface. */
.water {
  position: absolute;
  inset: auto 0 0;
  background: linear-gradient(var(--shallow), var(--water) 5.5rem);
  mask: radial-gradient(9px 4px at 50% 0, transparent 95%, black) 0 0 / 18px 100%;
}

.date { position: absolute; top: 0.35rem; left: 0.35rem; width: 1.5rem; border-radius: 50%; font-size: 0.85rem; line-height: 1.5rem; text-align: center }
.today .date { background: var(--primary); color: var(--primary-foreground); font-weight: 700 }

.tile {
  position: absolute;
  inset: 0;
  display: flex;
  flex-direction: column;
  align-items: center;
  justify-content: end;
  gap: 0;
  width: 100%;
  height: 100%;
  padding: 0.5rem 0;
  background: none;
  outline-offset: -2px;
  text-align: center;
}
.tile:disabled { opacity: 0.7 }
strong { color: var(--figure, inherit); font-size: 1.45rem; line-height: 1.2 }
strong.word { font-size: 0.95rem }
small { max-width: 92%; overflow: hidden; text-overflow: ellipsis; white-space: nowrap; color: inherit; font-size: 0.78rem; opacity: 0.8 }

@media (max-width: 48rem) {
  .week, .days { gap: 0.2rem }
  li { height: 4.5rem; border-radius: 7px }
  .date { top: 0.1rem; left: 0.1rem; width: 1.2rem; font-size: 0.72rem; line-height: 1.2rem }
  .tile { padding: 0.25rem 0; line-height: 1 }
  strong { font-size: 1.15rem }
  strong.word { font-size: 0.72rem }
  .unit { display: block; font-size: 0.65rem }
}

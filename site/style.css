@import "stet/look";

/* The build works out the page's colors from this one. */
@palette { color: #0a74a6 }

:root {
  --radius: 10px;
  --font-size: 15px;
  --shallow: #d5f1fb;
  --water: #8fd8f2;
  --grout: #ffffff66;
  --dear: #9a3412;
  --sun: #ffd25e;
  --on-sun: #4a3400;
}

@media screen and (prefers-color-scheme: dark) {
  :root {
    --shallow: #123949;
    --water: #1b617e;
    --grout: #ffffff0d;
    --dear: #ffc999;
  }
}

h1 { font-size: 1.7rem }
.brand { color: var(--primary-text); white-space: nowrap }
.shell > header nav:not(:has(a)) { display: none }
.flow > .alert { max-width: none }
.flow > section { padding-top: 0; border-top: 0 }
.stats { gap: 0.75rem }
.stats > div { padding: 0.75rem 1rem; border: 0; border-radius: var(--radius); background: var(--selected) }

/* In a row that scrolled, the month that's shown could be out of sight. */
[role=tablist] { flex-wrap: wrap; row-gap: 0 }

/* A manager's seven links only fit across a tablet without their icons. */
@media (48rem < width < 70rem) {
  .shell > header nav svg, .shell > header .wide-only { display: none }
}

/* A visitor's screens sit on the tiles of a pool. */
.entrance {
  display: grid;
  grid-template-columns: minmax(0, 24rem);
  place-content: center;
  gap: 1.5rem;
  min-height: 100dvh;
  padding: 1.5rem;
  background:
    linear-gradient(var(--grout) 2px, transparent 0) 0 0 / 48px 48px,
    linear-gradient(90deg, var(--grout) 2px, transparent 0) 0 0 / 48px 48px,
    linear-gradient(var(--shallow), var(--water));
}
.entrance > header { display: grid; gap: 0.5rem; justify-items: center; text-align: center }
.entrance .brand { display: flex; align-items: center; gap: 0.6rem; font-size: 2rem; font-weight: 700; text-decoration: none }
.entrance .brand svg { width: 2.25rem; height: 2.25rem }
.entrance h1 { font-size: 1.3rem }
.entrance button { width: 100% }

.signed-out { visibility: hidden }
.sign-in-again { width: 26rem; border: 0; background: none; box-shadow: none }
.sign-in-again[open] { display: grid; gap: 1rem }
.sign-in-again > .row { order: -1 }
.sign-in-again::backdrop { background: var(--background) }
fieldset[name=code] { display: contents }
.short-form { max-width: 26rem }
form.full-width { max-width: none }

/* An alert with a button beside its words. */
.tip { display: flex; align-items: center; justify-content: space-between; gap: 0.75rem }
.tip button { flex: none; background: var(--background); box-shadow: 0 0 0 1px var(--border) }

/* Cards of guests, each with a band of water for its heading. */
.card-wall { display: grid; grid-template-columns: repeat(auto-fill, minmax(min(21rem, 100%), 1fr)); align-items: start; gap: 1rem }
.card-wall > .card { padding: 0; overflow: hidden; overflow-wrap: anywhere }
.card-wall header { display: flex; flex-wrap: nowrap; align-items: center; justify-content: space-between; gap: 0.5rem; margin: 0; padding: 0.7rem 1rem; background: var(--shallow) }
.card-wall header button { flex: none }
.card-wall h3 { margin: 0 }
.card-wall .list { margin: 0; padding: 0.25rem 1rem; border: 0 }

aside {
  position: sticky;
  top: 1rem;
  padding: 1rem 0.5rem;
  border: 1px solid var(--border);
  border-radius: var(--panel-radius);
  background: var(--card);
}
hgroup { padding-inline: 0.75rem; }
hgroup p { font-size: 0.8rem; }

.scroller { max-height: calc(100vh - 11rem); overflow: auto; scrollbar-width: thin; }
.floor { position: relative; margin: 0 auto 0.5rem; }
.aisle { position: absolute; left: 0; padding-top: 6px; color: var(--muted-foreground); font: 700 12px var(--mono); }

.is-short { --fill: var(--short-soft); --heat: var(--short); }
.is-over { --fill: var(--over-soft); --heat: var(--over); }
.is-accepted { --fill: color-mix(in oklab, var(--accepted) 35%, var(--card)); }
.is-explained { --fill: color-mix(in oklab, var(--success-mark) 35%, var(--card)); }
.is-agrees { --fill: var(--secondary); }

.tile {
  position: absolute;
  display: grid;
  place-items: center;
  min-height: 0;
  padding: 0;
  overflow: hidden;
  border-radius: 5px;
  background: var(--fill);
  font: 10px/1 var(--mono);
  transition: background-color 400ms;
}
.tile i { position: absolute; inset: 0; background: var(--heat); }
.tile span { position: relative; overflow-wrap: anywhere; text-align: center; white-space: normal; }
.tile.is-agrees { color: var(--muted-foreground); }
.tile:is(.lit, :hover) { box-shadow: 0 0 0 2px var(--foreground); }
.tile[aria-pressed="true"] { box-shadow: 0 0 0 2px var(--foreground), 0 0 0 5px var(--label); }

svg { position: absolute; inset: 0; width: 100%; height: 100%; overflow: visible; pointer-events: none; }
g { fill: var(--foreground); stroke: var(--foreground); stroke-width: 1.25; stroke-linecap: round; opacity: 0.55; }
g.lit { stroke-width: 2.5; opacity: 1; }
path { fill: none; }

ul { display: flex; flex-wrap: wrap; justify-content: center; gap: 0 0.5rem; margin: 0; padding: 0; font-size: 0.75rem; }
li { display: flex; align-items: center; gap: 0.3rem; margin: 0; }
li i { width: 0.7rem; height: 0.7rem; border-radius: 2px; background: color-mix(in oklab, var(--heat, var(--fill)), var(--fill)); }

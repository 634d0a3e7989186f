@import "stet/look";

@palette { color: #b7791f; gray: warm; buttons: ink }

:root {
  --radius: 7px;
  --panel-radius: 12px;
  --mono: ui-monospace, "SF Mono", Menlo, Consolas, "Liberation Mono", monospace;
  --paper: light-dark(#f6f3ec, #151311);
  --gutter: max(1rem, (100% - 78rem) / 2);

  /* The yellow and black of a shelf's label. */
  --label: #ffd84d;
  --label-ink: #221c08;

  /* Rust and blue can be told apart with most kinds of color blindness. */
  --short: light-dark(#b23a17, #ff9b78);
  --short-soft: light-dark(#fce8df, #3b2118);
  --over: light-dark(#175fa6, #85bdf5);
  --over-soft: light-dark(#e0edfa, #172b40);
  --accepted: light-dark(#7a5ea8, #b7a0e0);
}

html, body { background: var(--paper); }
h1, h2, h3, p { margin-block: 0; }

/* The look's plain gray button is too faint on this paper. */
.outlined { border: 1px solid var(--input); background: var(--card); }
.outlined:hover { background: var(--secondary); }

.app > :is(header, main) { padding-inline: var(--gutter); }
.app > main { padding-block: 1.5rem 5rem; }

.top-bar {
  display: flex;
  flex-wrap: wrap;
  align-items: center;
  min-height: 3.5rem;
  border-bottom: 1px solid var(--border);
  background: var(--card);
}
.top-bar .name { display: flex; align-items: center; gap: 0.6rem; margin-inline-end: auto; font-weight: 700; }
.top-bar .name svg {
  width: 2rem;
  height: 2rem;
  padding: 0.35rem;
  border-radius: var(--radius);
  background: var(--label);
  color: var(--label-ink);
}

.short { --tone: var(--short); --tone-soft: var(--short-soft); color: var(--tone); }
.over { --tone: var(--over); --tone-soft: var(--over-soft); color: var(--tone); }

.code { font-family: var(--mono); font-weight: 700; }
.aside { display: block; color: var(--muted-foreground); font-weight: 400; }

.report {
  display: grid;
  grid-template-columns: minmax(0, 1fr);
  gap: 1rem;
  padding: clamp(0.75rem, 2vw, 1.4rem);
  border: 1px solid var(--border);
  border-radius: var(--panel-radius);
  background: var(--background);
}

[role="option"] { padding-block: 0.3rem; }

/* On the right, toasts would cover the fields for recounts. */
.toasts { --toasts-inset: auto auto 1rem 1rem; }

@media print {
  * { outline: none; }
  th { vertical-align: middle; white-space: nowrap; }
  :root { --paper: white; --gutter: 0; }
  .top-bar, .screen-only, [role="tablist"] { display: none; }
  .report { padding: 0; border: 0; }
}

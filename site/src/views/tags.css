.shelf {
  padding: 0.12em 0.45em;
  border-radius: 3px;
  background: var(--label);
  color: var(--label-ink);
  font: 700 0.78rem var(--mono);
  white-space: nowrap;
}

.difference { font-variant-numeric: tabular-nums; }
.difference:not(.short, .over) { color: var(--muted-foreground); font-weight: 400; }

mark { padding-inline: 1px; background: var(--tone); color: var(--card); }

.outcome { display: flex; flex-wrap: wrap; align-items: baseline; gap: 0 0.6rem; }
.outcome small { color: var(--muted-foreground); }
.outcome:not(.short, .over) b { font-weight: 500; }

.summary {
  display: flex;
  flex-wrap: wrap;
  align-items: center;
  justify-content: space-between;
  gap: 1rem 3rem;
  padding: 1.1rem 1.4rem;
  border: 1px solid var(--border);
  border-radius: var(--panel-radius);
  background: var(--card);
  font-variant-numeric: tabular-nums;
}

.figure { display: grid; min-width: 13rem; }
.figure > :is(span, small) { color: var(--muted-foreground); font-size: 0.82rem; }
.figure b { font-size: 1.35rem; line-height: 2.5rem; letter-spacing: -0.02em; }
#unexplained b { font-size: 2.3rem; font-weight: 800; }

.progress { display: grid; flex: 1 1 22rem; gap: 0.55rem; }
h1 { font-size: 1rem; letter-spacing: 0; }

@media (max-width: 64rem) {
  .progress { flex-basis: 100%; order: 1; }
}

.bar { display: flex; height: 1.1rem; overflow: hidden; border-radius: 4px; background: var(--secondary); }
@media (prefers-reduced-motion: no-preference) {
  .bar span { transition: flex-grow 400ms; }
}

.done { background: var(--success-mark); }
.accepted { background: var(--accepted); }
.waiting { background: repeating-linear-gradient(-45deg, var(--label) 0 6px, #efbe1f 6px 12px); }
.left { background: var(--input); }

.legend { display: flex; flex-wrap: wrap; gap: 0.1rem 1.1rem; margin: 0; padding: 0; font-size: 0.82rem; }
.legend li { display: flex; align-items: center; gap: 0.35rem; margin: 0; }
.legend i { width: 0.7rem; height: 0.7rem; border-radius: 2px; }

.result {
  display: flex;
  flex: 1 1 100%;
  flex-wrap: wrap;
  align-items: center;
  gap: 0.3rem 2rem;
  order: 2;
  padding-top: 0.8rem;
  border-top: 1px solid var(--border);
  font-size: 0.82rem;
}
.result b { margin-inline-start: 0.25rem; font-size: 1rem; white-space: nowrap; }
.result .badge { margin-inline-start: auto; font-size: 0.9rem; }

@media print {
  .summary { display: none; }
}

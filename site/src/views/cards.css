.beside-map { display: grid; grid-template-columns: minmax(0, 1fr); align-items: start; gap: 1rem; }
@media (min-width: 50rem) {
  .beside-map { grid-template-columns: minmax(0, 1fr) 21.5rem; }
}

section { outline: none; }

.kinds { display: flex; flex-wrap: wrap; gap: 0.35rem; }
.kinds button { border-radius: 1rem; background: var(--accent); }
.kinds .picked { background: var(--label); color: var(--label-ink); }
.kinds button[aria-pressed="true"] { background: var(--foreground); color: var(--card); }

.cards { display: grid; grid-template-columns: repeat(auto-fill, minmax(min(21rem, 100%), 1fr)); gap: 1rem; }

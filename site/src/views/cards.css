section { outline: none; }

.kinds { display: flex; flex-wrap: wrap; gap: 0.35rem; }
.kinds button { border-radius: 1rem; }
.kinds button[aria-pressed="true"] { background: var(--foreground); color: var(--card); }

.cards { display: grid; grid-template-columns: repeat(auto-fill, minmax(min(21rem, 100%), 1fr)); gap: 1rem; }

main { display: grid; grid-template-columns: minmax(0, 1fr); gap: 1.25rem; }

.welcome, .sides {
  display: grid;
  grid-template-columns: repeat(auto-fit, minmax(min(24rem, 100%), 1fr));
  gap: 1.25rem;
}
.welcome { align-items: center; padding-block: 0.75rem; }

.pitch { display: grid; justify-items: start; gap: 1rem; max-width: 33rem; }
.pitch h1 { font-size: clamp(1.9rem, 4vw, 2.7rem); font-weight: 800; line-height: 1.22; letter-spacing: -0.03em; }
.pitch p { color: var(--muted-foreground); font-size: 1.02rem; }
mark { padding-inline: 0.2em; border-radius: 0.12em; background: var(--label); color: var(--label-ink); }

.examples { display: grid; gap: 0.9rem; width: min(27rem, 100%); margin: 0 auto; padding: 0; }
.examples li { display: grid; grid-template-columns: 1fr 4rem 1fr; align-items: center; row-gap: 0.25rem; margin: 0; }
.examples b { grid-column: 1 / -1; font-size: 0.85rem; }
.examples span { font: 700 0.95rem var(--mono); text-align: center; }
.examples :is(.short, .over) { padding: 0.65rem 0.25rem; border-radius: var(--radius); background: var(--tone-soft); }

footer { display: flex; flex-wrap: wrap; align-items: end; gap: 1rem; }

.offer {
  display: flex;
  flex-direction: column;
  gap: 0.7rem;
  padding: 1rem;
  border: 1px solid var(--border);
  border-radius: var(--panel-radius);
  background: var(--card);
  transition: box-shadow 150ms;
}
.offer:is(:hover, :focus-within) { box-shadow: 0 4px 18px #0002; }

header { display: flex; align-items: center; justify-content: space-between; gap: 0.5rem; }
h3 { font-size: 1rem; font-weight: 700; }

.sentence { margin-top: -0.4rem; color: var(--muted-foreground); font-size: 0.85rem; overflow-wrap: anywhere; }
.sentence b { color: var(--foreground); font-weight: 600; }

.clues { flex: 1; margin: 0; padding: 0; font-size: 0.8rem; }
.clues li { display: flex; align-items: center; gap: 0.4rem; margin: 0; }
.clues :global(svg) { color: var(--success); }
.clues .against :global(svg) { color: var(--warning); }

.advice { color: var(--muted-foreground); font-size: 0.8rem; overflow-wrap: anywhere; }

footer { display: flex; align-items: center; gap: 0.5rem; padding-top: 0.75rem; border-top: 1px dashed var(--border); }
footer input { width: 4rem; text-align: end; }
footer .ghost { margin-inline-start: auto; }

.changes {
  display: grid;
  grid-template-columns: max-content minmax(3rem, max-content) auto;
  align-items: center;
  gap: 0.15rem 0.6rem;
  padding-block: 0.3rem;
}
.changes :global(.difference) { text-align: end; }

.report :global(.outcome) { display: grid; }

.adjustments {
  display: flex;
  flex-wrap: wrap;
  align-items: center;
  gap: 0.5rem 1.5rem;
  padding: 0.7rem 0.9rem;
  border-radius: var(--radius);
  background: var(--paper);
}
.adjustments p { flex: 1 1 20rem; }

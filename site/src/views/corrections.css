.changes {
  display: grid;
  grid-template-columns: max-content minmax(3rem, max-content) auto;
  align-items: center;
  gap: 0.15rem 0.6rem;
  padding-block: 0.3rem;
}
.changes :global(.difference) { text-align: end; }

.report :global(.outcome) { display: grid; }

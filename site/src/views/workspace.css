.workspace { display: grid; grid-template-columns: minmax(0, 1fr); gap: 1rem; }
.workspace :global([role="tab"]) { font-size: 0.95rem; font-weight: 600; }
.workspace :global([role="tabpanel"]) { margin: 0; padding: 0; }

.tally { padding: 0.05rem 0.45rem; border-radius: 1rem; background: var(--accent); font-size: 0.75rem; }

@media (max-width: 32rem) {
  .tally { display: none; }
}

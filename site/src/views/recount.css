input { width: 5.5rem; text-align: end; }

@media screen {
  .answers { display: grid; grid-template-columns: 5.5rem minmax(0, 6rem); align-items: center; gap: 0.5rem; }
  .long { max-height: 78vh; }

  /* On a tablet the table scrolls sideways, and the fields have to stay in reach. */
  .long :global(tr > :last-child) { position: sticky; right: 0; }
}

@media print {
  input { width: 4rem; }
  .badge { white-space: normal; }
}

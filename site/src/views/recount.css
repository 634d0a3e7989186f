input { width: 5.5rem; text-align: end; }

@media screen {
  .long { max-height: 78vh; }
}

@media print {
  input { width: 4rem; }
  .badge { white-space: normal; }
}

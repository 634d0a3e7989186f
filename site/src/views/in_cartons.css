button.small { grid-column: 1 / -1; }

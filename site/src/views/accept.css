.need { line-height: 1.2; white-space: normal; }

.tolerance { display: flex; flex-direction: row; align-items: center; gap: 0.5rem; margin: 0; }
.tolerance input { width: 6.5rem; margin: 0; text-align: end; }

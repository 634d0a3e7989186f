.box {
  display: flex;
  flex-direction: column;
  gap: 0.75rem;
  min-width: 0;
  padding: 1.1rem;
  border: 1px solid var(--border);
  border-radius: var(--panel-radius);
  background: var(--card);
}
.box:global(.dropping) { outline: 2px dashed var(--ring); }

header { display: flex; align-items: start; justify-content: space-between; gap: 0.5rem; }
hgroup p { font-size: 0.85rem; }

textarea {
  field-sizing: fixed;
  width: 100%;
  height: 10.5rem;
  font: 0.8rem/1.6 var(--mono);
  tab-size: 13;
}

.choices { display: grid; grid-template-columns: repeat(auto-fill, minmax(8.5rem, 1fr)); gap: 0.5rem; }
.choices span {
  overflow: hidden;
  color: var(--muted-foreground);
  font: 0.75rem var(--mono);
  text-overflow: ellipsis;
  white-space: nowrap;
}

.verdict { display: grid; gap: 0.5rem; font-size: 0.85rem; }
ul { margin: 0; padding: 0.5rem 0.75rem; border-radius: var(--radius); list-style: none; overflow-wrap: anywhere; }
.problems { background: var(--destructive-soft); color: var(--destructive); }
.notes { background: var(--secondary); }

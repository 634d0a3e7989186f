.diagram { position: relative; display: grid; grid-template-columns: repeat(2, minmax(0, 1fr)); gap: 1.1rem; }

.bin {
  display: flex;
  flex-direction: column;
  padding: 0.5rem 0.7rem 0.6rem;
  border-bottom: 3px solid var(--tone);
  border-radius: var(--radius) var(--radius) 2px 2px;
  background: var(--tone-soft);
  color: var(--foreground);
  overflow-wrap: anywhere;
}
.top { display: flex; flex-wrap: wrap; align-items: center; justify-content: space-between; font-size: 1.35rem; }
.name { font-size: 0.8rem; line-height: 1.3; margin-bottom: 0.2rem; }
small { color: var(--muted-foreground); font-size: 0.75rem; }
.left { color: var(--tone); font-weight: 600; }

.arrow {
  position: absolute;
  inset: 50% auto auto 50%;
  display: grid;
  place-items: center;
  width: 1.7rem;
  height: 1.7rem;
  border-radius: 50%;
  background: var(--foreground);
  color: var(--card);
  translate: -50% -50%;
}

.cartons { display: grid; align-content: center; gap: 0.4rem; text-align: center; font-size: 0.85rem; }
.pile { display: flex; flex-wrap: wrap-reverse; justify-content: center; gap: 2px; }
.pile span {
  min-width: 2rem;
  padding: 0.55rem 0.15rem 0.2rem;
  border-radius: 2px;
  background: linear-gradient(#f6e7c8, #f6e7c8) top / 22% 26% no-repeat, #dbb27a;
  color: #432d0e;
  font: 700 0.7rem var(--mono);
}

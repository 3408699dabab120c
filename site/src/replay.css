.replay { grid-column: 1 / -1; display: grid; gap: 8px; min-height: 110px; align-content: start }
h2 { margin: 0; font: 700 0.92rem var(--font-sans); letter-spacing: 0 }
p { margin: 0; color: var(--faded); font-size: 0.92rem }

.tries {
  display: grid;
  grid-template-columns: repeat(auto-fill, minmax(196px, 1fr));
  gap: 8px;
  margin: 0;
  padding: 0;
}

li {
  display: flex;
  align-items: center;
  gap: 12px;
  margin: 0;
  padding: 8px 10px;
  border-radius: 12px;
  background: var(--ink);
  color: var(--faded);
  font-size: 0.75rem;
  line-height: 1.4;
}

b { color: var(--cream); font-size: 0.9rem }
.named { color: var(--duck) }

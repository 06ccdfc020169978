.tiles {
  display: grid;
  grid-template-columns: repeat(auto-fill, minmax(8.5rem, 1fr));
  gap: 0.5rem;
  margin: 0;
  padding: 0;
  list-style: none;
}
.tiles li { display: grid; margin: 0 }
.tile {
  display: grid;
  gap: 0;
  align-content: start;
  padding: 0.5rem;
  border: 1px solid var(--water-spare);
  border-radius: var(--radius);
  background: var(--water-gone);
  font-size: 0.8125rem;
  font-weight: normal;
  line-height: 1.35;
  font-variant-numeric: tabular-nums;
  cursor: pointer;
}
.tile.left-out { border-color: var(--border); background: none }
.tile :global(strong) { display: flex; align-items: center; gap: 0.375rem; white-space: nowrap }
.tile small { font-size: 0.75rem }

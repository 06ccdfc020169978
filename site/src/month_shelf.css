.month { display: grid; gap: 0.75rem; align-content: start; margin: 0; padding: 1.125rem 1.25rem }
header { display: flex; align-items: center; justify-content: space-between; gap: 1rem }
h2 { margin: 0 }

/* The plank is painted across the list, just under the row of drawings. */
.plank {
  --drawing: 5.75rem;
  display: flex;
  margin: 0;
  padding: 0;
  list-style: none;
  background: linear-gradient(var(--wood) 65%, var(--wood-edge) 65%) 0 var(--drawing) / 100% 0.55rem no-repeat;
}
.plank li { flex: 1; min-width: 0; margin: 0 }
.place {
  display: grid;
  justify-items: center;
  font-size: 0.8125rem;
  line-height: 1.35;
  font-variant-numeric: tabular-nums;
  white-space: nowrap;
  text-decoration: none;
}
.place :global(svg) { width: 3.4rem; max-width: 90%; height: var(--drawing); margin-bottom: 1rem }
a.place { color: inherit }
a.place :global(svg) { transition: translate 120ms }
a.place:hover :global(svg) { translate: 0 -4px }
.place small { font-size: 0.75rem; color: var(--muted-foreground) }
.limit { padding-top: 0.75rem; border-top: 1px solid var(--border); font-size: 0.875rem; color: var(--muted-foreground) }
.limit strong { color: var(--foreground) }

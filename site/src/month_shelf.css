.month { display: grid; gap: 0.75rem; align-content: start; margin: 0; padding: 1.125rem 1.25rem }
header { display: flex; align-items: center; justify-content: space-between; gap: 1rem }
h2 { margin: 0 }
.limit { padding-top: 0.75rem; border-top: 1px solid var(--border); font-size: 0.875rem; color: var(--muted-foreground) }
.limit strong { color: var(--foreground) }

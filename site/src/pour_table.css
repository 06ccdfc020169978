.pour { font-size: 1.0625rem; color: var(--primary-text) }
.total { text-align: end; color: var(--muted-foreground) }
.total strong { margin-inline-start: 0.5rem; font-size: 1.0625rem; color: var(--foreground) }

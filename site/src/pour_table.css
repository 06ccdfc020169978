.pour { font-size: 1.0625rem; color: var(--primary-text) }
.total { color: var(--muted-foreground) }
.total strong { color: var(--foreground) }

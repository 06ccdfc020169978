.pour { font-size: 1.0625rem; color: var(--primary-text); white-space: nowrap }
.total { color: var(--muted-foreground) }
.total strong { color: var(--foreground) }

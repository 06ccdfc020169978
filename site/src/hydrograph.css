figure { margin: 0 }
figcaption { display: flex; flex-wrap: wrap; justify-content: space-between; gap: 0 1rem; margin-bottom: 0.5rem; font-size: 0.875rem }
svg { display: block; width: 100%; height: 5.5rem; border-bottom: 1px solid var(--glass) }
rect { fill: var(--moss); opacity: 0.7 }
rect:hover { opacity: 1 }
.axis { display: flex; margin-top: 0.25rem; font-size: 0.75rem; color: var(--muted-foreground) }
.axis span { flex: 1; text-align: center }

.planner { display: grid; grid-template: auto 1fr / minmax(0, 1fr) var(--aside-width); gap: 1.25rem 2rem; align-items: start }
aside { grid-area: 1 / 2 / span 2 }
aside form { padding-top: 1rem; border-top: 1px solid var(--border) }
aside .primary { width: 100% }
.amount { display: grid; grid-template-columns: 1fr auto; gap: 0.5rem; align-items: end }
@media print, (width < 60rem) {
  .planner { grid-template: none / minmax(0, 1fr) }
  aside { grid-area: auto }
}

.largest { display: grid; gap: 0.125rem }
strong { font-family: var(--font-heading); font-size: 2.25rem; line-height: 1.15; color: var(--primary-text) }
.unbroken { white-space: nowrap }

/* At the bench, this figure could be taken for the amount to pour. */
@media print { .largest { display: none } }

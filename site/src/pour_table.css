.pour { font-size: 1.0625rem; color: var(--primary-text); white-space: nowrap }
.total { color: var(--muted-foreground) }
.total strong { color: var(--foreground) }

/* A pour that's cut off reads as a smaller one, so its table has to fit. The other cells wrap, and
   where even that isn't enough, the column of exact shares is left out, as it is on a phone. A
   heading can't be given a class, so that goes by its label. */
@media screen and (width > 48rem) {
  .pours :global(:is(th, td)), .pours :global(th *) { white-space: normal }
  .pours :global(:is(th, td):not(:first-child)) { padding-inline-start: 0 }
}
@media screen and (width < 52rem), screen and (60rem <= width < 72rem) {
  .exact-dates :global(th[aria-label="Exact (mL)"]), .exact-dates :global(td:has(.exact)) { display: none }
}

/* On paper, a year's pours have two more columns to fit in, and a box to tick off each. */
@media print {
  .exact-dates :global(:is(th, td)) { font-size: 0.6875rem; white-space: nowrap }
  .exact-dates .left { white-space: normal }
  .exact-dates a, .exact-dates .pour { font-size: 0.875rem }
  .exact-dates .pour::after { content: ""; display: inline-block; width: 0.7em; height: 0.7em; margin-inline-start: 0.4em; border: 1px solid }
}

h1 { overflow-wrap: anywhere }
aside { --gap: 1.25rem }
.progress { display: grid; justify-items: start; gap: 0.375rem }
@media print { .screen-only { display: none } }

/* The pours for exact dates need the paper's whole width. */
@media print { .with-aside:has(:global(.exact-dates)) { grid-template-columns: minmax(0, 1fr) } }

/* On a phone, the stage and the buttons would be many screens down, below a year's pours. */
@media screen and (width < 48rem) {
  .with-aside { gap: 1rem }
  .with-aside > div { display: contents }
  .alert { order: -2 }
  aside { order: -1 }
}

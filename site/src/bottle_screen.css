.portrait { display: grid; grid-template-columns: 14rem minmax(0, 1fr); gap: 2rem; align-items: start }
.portrait > .card { justify-items: center; align-items: center }
.portrait > .card :global(svg) { max-width: 8rem }
.portrait > .card :global(.legend) { flex-direction: column }
.portrait > .stack { --gap: 1.25rem }
@media (width < 48rem) {
  .portrait { grid-template-columns: minmax(0, 1fr) }
  .portrait > .card { display: flex; flex-direction: row; justify-content: space-evenly }
  .portrait > .card :global(svg) { max-width: 4.5rem }
}

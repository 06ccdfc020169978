.queue {
  display: grid;
  grid-template-columns: repeat(auto-fill, minmax(min(20rem, 100%), 1fr));
  gap: 1rem;
  padding: 0;
  list-style: none;
}
.queue li { display: grid; margin: 0 }
.queue a {
  display: grid;
  grid-template-columns: minmax(0, 1fr) auto;
  gap: 0.375rem 1rem;
  place-content: start stretch;
  align-items: start;
  color: inherit;
  text-decoration: none;
}
.queue a:hover { border-color: var(--primary) }
.queue h3 { margin: 0; overflow-wrap: anywhere }
.queue p, .queue small, .queue .partial, .queue .contested { grid-column: 1 / -1; justify-self: start; margin: 0 }

.bottle { display: block; width: 100%; overflow: visible }
.glass { fill: var(--card); stroke: var(--glass); stroke-width: 1.5 }
.missing { fill: none; stroke: var(--glass); stroke-width: 1.2; stroke-dasharray: 3 4 }
.cap { fill: var(--cap) }
.shine { stroke: white; stroke-opacity: 0.4; stroke-width: 2.5; stroke-linecap: round }

.spare { --water: var(--water-spare) }
.reserve { --water: var(--water-reserve) }
.gone { --water: var(--water-gone) }
rect:not(.cap) { fill: var(--water) }

.legend { display: flex; flex-wrap: wrap; gap: 0.25rem 1rem; font-size: 0.8125rem; color: var(--muted-foreground) }
.legend span::before {
  content: "";
  display: inline-block;
  width: 0.7em;
  height: 0.7em;
  margin-inline-end: 0.4em;
  border-radius: 2px;
  background: var(--water);
}

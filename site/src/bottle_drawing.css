.bottle { display: block; width: 100%; overflow: visible }
.glass { fill: var(--card); stroke: var(--glass); stroke-width: 1.5 }
.missing { fill: none; stroke: var(--glass); stroke-width: 1.2; stroke-dasharray: 3 4 }
.cap { fill: var(--moss) }
.shine { stroke: white; stroke-opacity: 0.4; stroke-width: 2.5; stroke-linecap: round }

.spare { --water: var(--water-spare) }
.reserve { --water: var(--water-reserve) }
.poured { --water: var(--water-poured) }
.too-much { --water: var(--destructive) }
.gone { --water: var(--water-gone) }
rect:not(.cap) { fill: var(--water) }

.ornament { display: grid; grid-template-columns: repeat(4, minmax(0, 1fr)); gap: 1.25rem; margin-bottom: 1.5rem; padding-inline: 1.25rem; border-bottom: 0.6rem solid var(--wood) }

.legend { max-width: none; display: flex; justify-content: center; flex-wrap: wrap; gap: 0.25rem 1rem; font-size: 0.8125rem; color: var(--muted-foreground) }
.legend span::before {
  content: "";
  display: inline-block;
  width: 0.7em;
  height: 0.7em;
  margin-inline-end: 0.4em;
  border-radius: 2px;
  background: var(--water);
}

.cylinder {
  display: flex;
  height: 4rem;
  padding: 3px;
  border: 2px solid var(--glass);
  border-radius: 1rem 0.25rem 0.25rem 1rem;
  print-color-adjust: exact;
}
.cylinder div {
  container-type: inline-size;
  display: grid;
  place-items: center;
  color: #06262d;
  background:
    repeating-linear-gradient(90deg, #fff9 0 1px, transparent 1px 0.75rem) top / 100% 0.5rem no-repeat,
    var(--band, var(--water-spare));
}
.cylinder div:nth-child(even) { --band: color-mix(in oklab, var(--water-spare) 55%, white) }
.cylinder div:first-child { border-radius: 0.7rem 0 0 0.7rem }
span { font-size: 0.8125rem; font-weight: 600; white-space: nowrap }
@container (width < 3rem) { span { display: none } }

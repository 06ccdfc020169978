@import "stet/look";

/* The build works out the page's colors from this one, which is the blue of a deep pool. */
@palette { color: #17697a; gray: warm }

:root {
  --font-heading: "Iowan Old Style", "Palatino Linotype", Palatino, Georgia, serif;
  --aside-width: clamp(17rem, 28vw, 21rem);
  --water-spare: light-dark(#6cbccb, #4aa3b5);
  --water-reserve: light-dark(#1d5d6c, #205f6e);
  --water-gone: light-dark(#e4eeef, #2a3436);
  --water-poured: light-dark(#e9a93a, #d99a2b);
  --glass: light-dark(#8c9b9c, #7d8b8d);
  --moss: light-dark(#3f6b4a, #6d9c78);
  --wood: light-dark(#c9a26f, #8a6a43);
  --wood-edge: light-dark(#a37c4c, #634a2c);
}

h2 { font-family: var(--font-heading); font-size: 1.25rem }
.me { display: flex; align-items: center; gap: 0.5rem; color: inherit; text-decoration: none }
.pair { display: grid; grid-template-columns: 1fr 1fr; gap: 1rem; align-items: start }
.months { display: grid; grid-template-columns: repeat(auto-fill, minmax(min(22rem, 100%), 1fr)); gap: 1.25rem }
.note { padding-inline-start: 0.75rem; border-inline-start: 3px solid var(--wood); white-space: pre-line; overflow-wrap: anywhere }
.alert { max-width: none }
.narrow-form { max-width: 28rem }

/* A year's pours scroll by themselves, or the question would open at its buttons, past any warning. */
dialog.confirm p { white-space: pre-line }
@media screen { dialog.confirm p { max-height: 60dvh; overflow-y: auto } }

/* A main column, and a card beside it that drops below on a narrow screen. */
.with-aside { display: grid; grid-template-columns: minmax(0, 1fr) var(--aside-width); gap: 2rem; align-items: start }
@media (width < 60rem) { .with-aside { grid-template-columns: minmax(0, 1fr) } }

/* The plank is painted across the list, just under the row of drawings. */
.plank {
  --drawing: 5.75rem;
  display: flex;
  overflow-x: auto;
  margin: 0;
  padding: 0;
  list-style: none;
  background: linear-gradient(var(--wood) 65%, var(--wood-edge) 65%) 0 var(--drawing) / 100% 0.55rem no-repeat local;
}
.plank li { flex: 1 0 3.5rem; margin: 0 }
.place {
  display: grid;
  justify-items: center;
  gap: 0;
  font-weight: normal;
  font-size: 0.8125rem;
  line-height: 1.35;
  font-variant-numeric: tabular-nums;
  white-space: nowrap;
  text-decoration: none;
}
.place svg { width: calc(var(--drawing) * 0.594); height: var(--drawing); padding-top: 4px; margin-bottom: 1rem }
a.place { color: inherit }
a.place svg { transition: translate 120ms }
a.place:hover svg { translate: 0 -4px }
.place small { font-size: 0.75rem; color: var(--muted-foreground) }
label.place { cursor: pointer }
.place strong { display: flex; align-items: center; gap: 0.375rem }
@media (width >= 48rem) { .plank.large { --drawing: 8.5rem } }
@media (width < 48rem) { .place strong { flex-direction: column; gap: 0.125rem } }
.place .badge { margin-top: 0.25rem }
.left-out { color: var(--muted-foreground) }
.left-out svg { opacity: 0.35; filter: grayscale(0.7) }

/* Signing in */
.entrance {
  display: grid;
  grid-template-columns: repeat(auto-fit, minmax(min(20rem, 100%), 24rem));
  place-content: center;
  align-items: center;
  gap: 2rem 5rem;
  min-height: 100dvh;
  padding: 1.5rem;
  background: linear-gradient(transparent 35%, color-mix(in oklab, var(--primary) 16%, transparent));
}
.entrance h1 { font-size: 2.75rem; line-height: 1.1 }
.entrance h1 + p { margin-top: 1rem; font-size: 1.125rem; color: var(--muted-foreground) }
.signed-out { visibility: hidden }
.sign-in-again { width: 26rem; border: 0; background: none; box-shadow: none }
.sign-in-again[open] { display: grid; gap: 1rem }
.sign-in-again > .row { order: -1 }
.sign-in-again::backdrop { background: var(--background) }

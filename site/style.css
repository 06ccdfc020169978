@import "stet/look";

/* The build works out the page's colors from this one, which is the blue of a deep pool. */
@palette { color: #17697a; gray: warm }

:root {
  --font-heading: "Iowan Old Style", "Palatino Linotype", Palatino, Georgia, serif;
  --water-spare: light-dark(#6cbccb, #4aa3b5);
  --water-reserve: light-dark(#1d5d6c, #205f6e);
  --water-gone: light-dark(#e4eeef, #2a3436);
  --glass: light-dark(#8c9b9c, #7d8b8d);
  --moss: light-dark(#3f6b4a, #6d9c78);
  --wood: light-dark(#c9a26f, #8a6a43);
  --wood-edge: light-dark(#a37c4c, #634a2c);
}

h2 { font-family: var(--font-heading); font-size: 1.25rem }
.me { display: flex; align-items: center; gap: 0.5rem; color: inherit; text-decoration: none }
.pair { display: grid; grid-template-columns: 1fr 1fr; gap: 1rem; align-items: start }
.months { display: grid; grid-template-columns: repeat(auto-fill, minmax(min(22rem, 100%), 1fr)); gap: 1.25rem }
.note { padding-inline-start: 0.75rem; border-inline-start: 3px solid var(--wood); white-space: pre-line; overflow-wrap: anywhere }
.narrow-form { max-width: 28rem }

/* A main column, and a card beside it that drops below on a narrow screen. */
.with-aside { display: grid; grid-template-columns: minmax(0, 1fr) 21rem; gap: 2rem; align-items: start }
@media (width < 60rem) { .with-aside { grid-template-columns: minmax(0, 1fr) } }

/* Signing in */
.entrance {
  display: grid;
  grid-template-columns: repeat(auto-fit, minmax(min(20rem, 100%), 24rem));
  place-content: center;
  align-items: center;
  gap: 2rem 5rem;
  min-height: 100dvh;
  padding: 1.5rem;
  background: linear-gradient(transparent 35%, color-mix(in oklab, var(--primary) 16%, transparent));
}
.entrance h1 { font-size: 2.75rem; line-height: 1.1 }
.entrance h1 + p { margin-top: 1rem; font-size: 1.125rem; color: var(--muted-foreground) }
.signed-out { visibility: hidden }
.sign-in-again { width: 26rem; border: 0; background: none; box-shadow: none }
.sign-in-again[open] { display: grid; gap: 1rem }
.sign-in-again > .row { order: -1 }
.sign-in-again::backdrop { background: var(--background) }
fieldset[name=code] { display: contents }

@import "stet/look";

/* The build works out the page's colors from this one, which is the blue of a deep pool. */
@palette { color: #17697a; gray: warm }

:root {
  --font-heading: "Iowan Old Style", "Palatino Linotype", Palatino, Georgia, serif;
}

.me { display: flex; align-items: center; gap: 0.5rem; color: inherit; text-decoration: none }
.narrow-form { max-width: 28rem }

/* A main column, and a card beside it that drops below on a narrow screen. */
.with-aside { display: grid; grid-template-columns: minmax(0, 1fr) 21rem; gap: 2rem; align-items: start }
@media (width < 60rem) { .with-aside { grid-template-columns: minmax(0, 1fr) } }

/* Signing in */
.entrance {
  display: grid;
  grid-template-columns: repeat(auto-fit, minmax(min(20rem, 100%), 24rem));
  place-content: center;
  align-items: center;
  gap: 2rem 5rem;
  min-height: 100dvh;
  padding: 1.5rem;
  background: linear-gradient(transparent 35%, color-mix(in oklab, var(--primary) 16%, transparent));
}
.entrance h1 { font-size: 2.75rem; line-height: 1.1 }
.entrance h1 + p { margin-top: 1rem; font-size: 1.125rem; color: var(--muted-foreground) }
.signed-out { visibility: hidden }
.sign-in-again { width: 26rem; border: 0; background: none; box-shadow: none }
.sign-in-again[open] { display: grid; gap: 1rem }
.sign-in-again > .row { order: -1 }
.sign-in-again::backdrop { background: var(--background) }
fieldset[name=code] { display: contents }

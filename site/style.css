@import "stet/look";

@palette { color: #b4492b; gray: warm }

:root {
  --font-heading: "Iowan Old Style", "Palatino Linotype", Palatino, Georgia, "Liberation Serif", serif;
  --font-size: 1rem;
  --background: light-dark(#faf5ea, #191715);
  --paper: #d9b886;
  --paper-back: #c9a06b;
}

.page { max-width: 74rem; margin-inline: auto; padding: 1.1rem 1.5rem 1.5rem }

.masthead {
  display: flex;
  flex-wrap: wrap;
  align-items: center;
  gap: 0.6rem;
  margin-bottom: 1.1rem;
}

h1 { font-size: 2rem; margin: 0 }
.masthead > button { margin-inline-end: auto }

.studio { display: grid; grid-template-columns: minmax(0, 1fr) 24rem; gap: 2rem; align-items: start }

/* The board is a stack of drawings, each of which covers all of it. */
.layer { position: absolute; inset: 0; width: 100%; height: 100%; overflow: visible }

.desk { display: grid; gap: 0.85rem; align-content: start }
.desk :is(h2, h3, p) { margin: 0 }
.desk h2 { font: 700 1.7rem/1.2 var(--font-heading) }

.big { min-height: 3rem; font-size: 1.05rem }

.onward { display: flex; gap: 0.5rem }
.onward button { flex: 1 }

.rows { display: grid; gap: 0.35rem; margin: 0; padding: 0; list-style: none }
.rows > li { display: flex; align-items: center; gap: 0.7rem; margin: 0 }

@media (max-width: 54rem) {
  .page { padding: 0.75rem }
  h1 { font-size: 1.5rem }
  .studio { grid-template-columns: minmax(0, 1fr); gap: 1rem }
}

/* While the paper comes off, the page has to stay long enough to scroll the bench to the top. If it
   only got there by shrinking, the browser would scroll back as soon as the review made room. */
@media (max-height: 30rem) and (orientation: landscape) {
  .revealing { min-height: 100dvh }
}

/* A phone on its side has no room for the verdict under the board, so it goes beside it. The bench
   stays wide enough that only the window's height limits the board. */
@media (35rem <= width <= 54rem) and (max-height: 30rem) and (min-aspect-ratio: 3/2) {
  .revealing { grid-template-columns: minmax(calc(100dvh - 4rem), 1fr) minmax(0, 1fr) }
  .revealing .onward { flex-wrap: wrap }
}

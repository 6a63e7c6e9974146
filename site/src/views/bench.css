.bench {
  /* The last limit lets the bench fit a short window, such as a phone's on its side. */
  --board-width: min(84%, max(19rem, 100dvh - 17.5rem), max(8rem, 100dvh - 9.5rem));
  display: grid;
  justify-items: center;
  align-content: center;
  gap: 1.6rem;
  padding: 3.25rem 0.75rem 1.1rem;
  overflow: hidden;
  border-radius: 1.25rem;
  color: #f3ead7;
  background: radial-gradient(circle at 50% 45%, #34535a, #1b2e34 85%);
}

.board {
  position: relative;
  width: var(--board-width);
  aspect-ratio: 1;
  container-type: inline-size;
  background: #12222699;
  box-shadow: 0 0 0 5px #12222699;
  border-radius: 2px;
  user-select: none;
}

.ruler {
  position: absolute;
  display: grid;
  place-items: center;
  font-size: 0.85rem;
  font-weight: 600;
  color: #b5c9c8;
}

.along-top { inset: auto 0 calc(100% + 0.45rem); grid-auto-flow: column; grid-auto-columns: 1fr }
.down-side { inset: 0 calc(100% + 0.8rem) 0 auto; grid-auto-rows: 1fr }

.caption { position: relative; margin: 0; min-height: 1.6em; text-align: center; font: 1.25rem/1.3 var(--font-heading) }

@media (max-width: 54rem), (max-height: 30rem) {
  .bench { gap: 1.1rem; padding: 2.4rem 0.5rem 0.6rem; border-radius: 0.9rem }
  .caption { min-height: 2.6em; font-size: 1.05rem; align-content: center }
  .down-side { right: calc(100% + 0.6rem) }
}

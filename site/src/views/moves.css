.pace { display: flex; width: 100% }
.pace button { flex: 1 }

.moves { counter-reset: move; gap: 0; font-size: 0.9rem }
.moves > li { min-height: 2.15rem; padding: 0 0.5rem; border-radius: 0.5rem; line-height: 1.2 }
.moves > li::before { counter-increment: move; content: counter(move); color: var(--muted-foreground) }
.moves > .current,
.moves > li:has(button:hover) { background: color-mix(in srgb, var(--paper) 32%, transparent) }

/* Badges that don't fit beside their move go under it. */
.moves > li:has(.entry)::before { align-self: start; line-height: 2.15rem }
.entry { display: flex; flex: 1; flex-wrap: wrap; align-items: center; column-gap: 0.5rem }
.move { display: flex; flex: 1 1 12rem; align-items: center; justify-content: start; gap: 0.7rem; min-height: 2.15rem; text-align: start }
.slips { display: flex; flex-wrap: wrap; gap: 0.3rem; padding-block: 0.2rem }

/* The chosen badge is solid and the others are dashed, so it doesn't take color to tell them apart. */
.badge {
  --ink: light-dark(#7a4a00, #f2c063);
  height: auto;
  min-height: 1.75rem;
  padding: 0 0.55rem;
  border: 1px dashed var(--ink);
  border-radius: 1rem;
  box-shadow: none;
  font-size: 0.8rem;
  color: var(--ink);
  background: none;
}

.badge[aria-pressed="true"] { border-style: solid; color: var(--background); background: var(--ink) }

.scrubber { position: relative; display: flex; align-items: center; gap: 0.9rem; width: var(--board-width); margin-top: -1rem }
.scrubber button { border: 0; border-radius: 50%; color: #1b2e34; background: var(--paper) }
.scrubber input { flex: 1; min-width: 0; --primary: var(--paper) }

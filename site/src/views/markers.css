.cells { display: grid; grid-template: repeat(var(--side), 1fr) / repeat(var(--side), 1fr) }

.cells button { min-height: 0; padding: 0; border-radius: 0; cursor: pointer; touch-action: manipulation }
.cells button:focus-visible { outline: 3px solid #fff; outline-offset: -4px; box-shadow: inset 0 0 0 6px #1b2e34 }

@media (hover: hover) {
  .cells button:hover { background: #ffffff2e }
}

.tray > li { padding: 0.2rem 0.45rem; border: 2px solid transparent; border-radius: 0.75rem }
.tray > .held { border-color: var(--paper-back); background: color-mix(in srgb, var(--paper) 22%, transparent) }

.marker { display: flex; flex: 1; justify-content: start; align-items: center; gap: 0.7rem; padding: 0; text-align: start }
.marker span { display: grid; line-height: 1.2 }
.marker b { text-transform: capitalize }
.marker small { color: var(--muted-foreground) }

.cells .draggable,
.marker { cursor: grab }

/* A finger drags only the piece. The rest of its row scrolls, since the tray can fill a phone's screen. */
.cells .draggable,
.marker :global(.piece-icon) { touch-action: none }

.carried { opacity: 0.3 }

.in-hand { position: fixed; top: -1.25rem; left: -1.25rem; z-index: 1; pointer-events: none }
.in-hand :global(svg) { display: block; scale: 2; filter: drop-shadow(0 2px 3px #0007) }

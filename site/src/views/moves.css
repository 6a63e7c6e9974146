.pace { display: flex; width: 100% }
.pace button { flex: 1 }

.moves { counter-reset: move; gap: 0; font-size: 0.9rem }
.moves > li { min-height: 2.15rem; padding: 0 0.5rem; border-radius: 0.5rem; line-height: 1.2 }
.moves > li::before { counter-increment: move; content: counter(move); color: var(--muted-foreground) }
.moves > .current,
.moves > li:has(button:hover) { background: color-mix(in srgb, var(--paper) 32%, transparent) }
.moves button { display: flex; flex: 1; align-self: stretch; align-items: center; gap: 0.7rem; text-align: start }
.name { flex: 1 }
.badge { flex: none }

.scrubber { position: relative; display: flex; align-items: center; gap: 0.9rem; width: var(--board-width); margin-top: -1rem }
.scrubber button { border: 0; border-radius: 50%; color: #1b2e34; background: var(--paper) }
.scrubber input { flex: 1; min-width: 0; --primary: var(--paper) }

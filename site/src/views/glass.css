.glass { --ink: var(--glass) }
.glass-fish { --glass: #e02d3c; --emblem: #fff }
.glass-bird { --glass: #1b62e0; --emblem: #fff }
.glass-leaf { --glass: #0b9148; --emblem: #fff }
.glass-bee { --glass: #ffc400; --emblem: #33260a; --ink: #a87400 }

path { stroke-linejoin: round; stroke-linecap: round }
.rim { stroke: #1c1a1fcc; stroke-width: 11; fill: none }
.body { fill: var(--glass); stroke: #fff; stroke-width: 5 }
.emblem { fill: var(--emblem) }
.engraving { fill: none; stroke: var(--glass); stroke-width: 3 }

.piece-icon { width: 2.5rem; height: 2.5rem; flex: none }

/* A ghost is hollow, and a little larger, so it shows even when the real piece is on top of it. */
:global(.ghosts) .glass { scale: 1.16 }
:global(.ghosts) .rim { stroke: #fff; stroke-width: 9 }
:global(.ghosts) .body { fill: #ffffffc4; stroke: var(--ink); stroke-width: 4.5; stroke-dasharray: 7 8 }
:global(.ghosts) .emblem { fill: var(--ink); opacity: 0.6 }
:global(.ghosts) .engraving { stroke: #fff }

/* A ghost that's on top of its piece is just an outline, and its tip is dark to stand out from the glass. */
.tip { display: none }
:global(.on-top) .tip { display: inline; fill: #1c1a1f; stroke: #fff; stroke-width: 3 }
:global(.on-top) .rim { stroke-width: 6 }
:global(.on-top) .body { fill: none }
:global(.on-top) :is(.emblem, .engraving) { display: none }

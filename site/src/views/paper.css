.paper,
:global(.other-side) .paper.back { fill: var(--paper) }

.paper.back,
:global(.other-side) .paper { fill: var(--paper-back) }

.paper { shape-rendering: crispEdges }
.crease { stroke: #6b4a1f47; stroke-width: 0.7 }

/* The flap is brightest just before it curls into the fold. */
.flap {
  background: linear-gradient(135deg, #e9d6b0 calc(var(--fold) - 30%), #fbf0d9 calc(var(--fold) - 7%), #b8935f var(--fold));
  box-shadow: 0 0 2rem #0008;
}

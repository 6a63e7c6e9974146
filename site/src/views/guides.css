path { fill: none; stroke-linecap: round; stroke-linejoin: round }

.guide { pointer-events: none; color: #fff8e8 }
.guide circle { fill: #22393f }
.shade { fill: #12222659; fill-rule: evenodd }
.cut { stroke: #a3260c; stroke-width: 2; stroke-dasharray: 5 4.5 }
.hinge { stroke: #22393f; stroke-width: 1.6; stroke-dasharray: 0.1 4 }
.arrow { stroke: currentColor; stroke-width: 8 }

.move-icon { width: 3.25rem; height: 1.5rem; flex: none }
.move-icon rect { fill: currentColor; opacity: 0.12 }
.lifted { fill: var(--paper-back) }
.seam { stroke: #3a2a12; stroke-width: 12; stroke-dasharray: 14 28 }

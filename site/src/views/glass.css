.glass-fish { --glass: #e02d3c; --emblem: #fff }
.glass-bird { --glass: #1b62e0; --emblem: #fff }
.glass-leaf { --glass: #0b9148; --emblem: #fff }
.glass-bee { --glass: #ffc400; --emblem: #33260a }

path { stroke-linejoin: round; stroke-linecap: round }
.rim { stroke: #1c1a1fcc; stroke-width: 11; fill: none }
.body { fill: var(--glass); stroke: #fff; stroke-width: 5 }
.emblem { fill: var(--emblem) }
.engraving { fill: none; stroke: var(--glass); stroke-width: 3 }

.piece-icon { width: 2.5rem; height: 2.5rem; flex: none }

.tracing { opacity: 0; transition: opacity 0.4s; --paper: #fbf3e0; --paper-back: #f0dfbd }
.tracing.shown { opacity: 0.62 }

/* A layer that slides off the board mustn't cover the slider. */
.ghosts { pointer-events: none }

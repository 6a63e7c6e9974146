.panel { pointer-events: none }

.panel-lifted,
.panel-second {
  will-change: transform, filter;
  filter: brightness(var(--brightness)) drop-shadow(0 0 calc(var(--height) * 1rem) rgb(0 0 0 / calc(var(--height) * 0.7)));
}

.gallery { display: grid; grid-template-columns: repeat(8, minmax(0, 3rem)); gap: 0.5rem }

button {
  position: relative;
  display: block;
  padding: 0;
  min-height: 0;
  aspect-ratio: 1;
  border-radius: 5px;
  box-shadow: 0 1px 3px #0005;
  transition: translate 0.15s;
}

button:hover { translate: 0 -2px }
button[aria-current="true"] { box-shadow: 0 0 0 2px var(--background), 0 0 0 5px var(--primary) }

.picture { display: block; width: 100%; height: 100%; border-radius: inherit; shape-rendering: crispEdges }

.wrapping {
  position: absolute;
  inset: 0;
  padding: 0.2rem 0.35rem;
  border-radius: inherit;
  text-align: start;
  font: 700 1rem/1 var(--font-heading);
  color: #4a3314;
  background: linear-gradient(135deg, var(--paper) 40%, #fbf0d9 50%, #b8935f 54%, #0005 54%, transparent 62%);
}

.star { position: absolute; right: -0.35rem; bottom: -0.35rem; width: 1.3rem; height: 1.3rem; fill: #ffc400; color: #6b4a00; stroke-width: 1.5 }

@media (max-width: 54rem) {
  .gallery { width: 100%; gap: 0.4rem }
}

.gallery { display: grid; grid-template-columns: repeat(8, minmax(0, 3rem)); gap: 0.5rem }

button {
  position: relative;
  display: block;
  padding: 0;
  min-height: 0;
  aspect-ratio: 1;
  border-radius: 5px;
  box-shadow: 0 1px 3px #0005;
  transition: translate 0.15s;
}

button:hover { translate: 0 -2px }
button[aria-current="true"] { box-shadow: 0 0 0 2px var(--background), 0 0 0 5px var(--primary) }

svg { display: block; width: 100%; height: 100%; border-radius: inherit; shape-rendering: crispEdges }

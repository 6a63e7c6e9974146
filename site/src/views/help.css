.help { width: min(36rem, 100vw - 1.5rem); max-width: none }
.help > * { margin: 0 0 1rem }
.help > :last-child { margin: 0 }
h2 { font: 700 1.6rem var(--font-heading); outline: none }
.example { display: flex; flex: none; align-items: center; gap: 0.4rem }

@media (max-width: 30rem) {
  .rows > li { display: grid; gap: 0.1rem; margin-bottom: 0.4rem }
}

.steps { display: flex; gap: 0.3rem; margin: 0; padding: 0; list-style: none; font-size: 0.8rem }

.steps li {
  flex: 1;
  margin: 0;
  padding-top: 0.2rem;
  border-top: 4px solid var(--paper);
  color: var(--muted-foreground);
}

.steps [aria-current="step"] { border-color: var(--primary); color: var(--foreground); font-weight: 600 }
.steps [aria-current="step"] ~ li { border-color: var(--border) }

#study-words { outline: none }

/* On a phone the heading gives way once a round is under way, so that the controls fit under the board. */
@media (max-width: 54rem) {
  hgroup { display: flex; flex-wrap: wrap; align-items: baseline; gap: 0 0.6rem }
  .desk:not(.studying) hgroup,
  .steps { display: none }
}

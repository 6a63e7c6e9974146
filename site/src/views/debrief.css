.verdict {
  --tone: #d98a1f;
  padding: 0.7rem 0.9rem;
  border-radius: 0.75rem;
  outline: none;
  background: color-mix(in srgb, var(--tone) 18%, transparent);
}

.verdict.solved { --tone: #2c9a55 }
.verdict h3 { font: 700 1.25rem/1.4 var(--font-heading) }

.findings div { display: grid; flex: 1; line-height: 1.3 }
.findings div span::first-letter { text-transform: uppercase }
.findings small { color: var(--muted-foreground) }

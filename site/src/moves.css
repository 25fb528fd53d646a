p { margin: 0 }
cite { color: var(--foreground); font: 600 1.07em var(--font-heading) }
.knock-on { display: flex; gap: 0.4rem; color: var(--muted-foreground) }
.knock-on :global(svg) { flex: none; margin-top: 0.15em }
.step, .forecast { display: grid; gap: 0.25rem }
.step { padding-inline-start: 0.75rem; border-inline-start: 2px solid var(--border); font-size: 0.9rem }

.forecast {
  padding: 0.8rem 1rem;
  border-inline-start: 3px solid #c9962e;
  background: color-mix(in srgb, #c9962e 13%, var(--card));
}

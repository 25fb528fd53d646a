.sheet { padding: clamp(0.6rem, 2.5vw, 1.5rem); box-shadow: 0 6px 24px #3b302612 }
.tally .end { --gap: 0.25rem 1rem }
.score { font: 1.2rem / 1 var(--font-heading) }
.score b { color: var(--primary-text); font-size: 2.75rem }

.squares {
  display: grid;
  grid-template-columns: repeat(auto-fill, minmax(clamp(6.2rem, 20vw, 9.75rem), 1fr));
  grid-auto-rows: 1fr;
  gap: clamp(0.4rem, 1.5vw, 0.8rem);
  padding: 0;
  font-size: clamp(0.8rem, 2.2vw, 1rem);
  list-style: none;
}

.squares li { display: grid; margin: 0; break-inside: avoid }

.squares button {
  display: grid;
  grid-template-columns: minmax(0, 1fr);
  align-items: stretch;
  padding: 0;
  font: inherit;
  transition: translate 0.15s;
}

.squares button:hover { translate: 0 -3px }

.legend { display: flex; align-items: center; gap: 0.5rem; font-size: 0.85rem }

aside { gap: 2rem; --cover-width: 2rem }
aside :global(section) { gap: 0.75rem }

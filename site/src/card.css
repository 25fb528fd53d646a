.sheet { padding: clamp(0.6rem, 2.5vw, 1.5rem); box-shadow: 0 6px 24px #3b302612 }
.tally .end { --gap: 0.25rem 1rem }
.score { font: 1.2rem / 1 var(--font-heading) }
.score b { color: var(--primary-text); font-size: 2.75rem }

.squares {
  display: grid;
  grid-template-columns: repeat(auto-fill, minmax(clamp(6.2rem, 20vw, 9.75rem), 1fr));
  grid-auto-rows: 1fr;
  gap: clamp(0.4rem, 1.5vw, 0.8rem);
  padding: 0;
  font-size: clamp(0.8rem, 2.2vw, 1rem);
  list-style: none;
}

.squares li { display: grid; margin: 0; break-inside: avoid }

.squares button { display: grid; grid-template-columns: minmax(0, 1fr); align-items: stretch; padding: 0; font: inherit; transition: translate 0.15s }
.squares button:hover { translate: 0 -3px }

.tile {
  position: relative;
  display: flex;
  flex-direction: column;
  gap: 0.5em;
  min-height: 11em;
  padding: 0.7em 0.55em 0.7em 0.95em;
  text-align: center;
  white-space: normal;
}

.cover { animation: land 0.4s ease-out }

/* On a book, the prompt is a library's paper label. */
.cover .prompt {
  padding: 0.3em 0.4em;
  border-radius: 2px;
  background: #fbf4e2;
  color: #3b3026;
  font-size: 0.82em;
  line-height: 1.25;
}

cite { margin-block: auto; font: 600 clamp(0.92rem, 2.6vw, 1.25rem) / 1.15 var(--font-heading); hyphens: auto }
.author { font-size: 0.82em; line-height: 1.25 }

/* One long title would otherwise stretch every square. */
cite, .author { display: -webkit-box; overflow: hidden; -webkit-box-orient: vertical; -webkit-line-clamp: 4 }
.author { -webkit-line-clamp: 2 }

.can-move {
  position: absolute;
  inset: auto -0.3em -0.3em auto;
  display: grid;
  padding: 0.3em;
  border: 2px solid var(--card);
  border-radius: 50%;
  background: #f3dfae;
  color: #3b3026;
}

.can-move :global(svg) { width: 0.85em; height: 0.85em }
.legend { display: flex; align-items: center; gap: 0.5rem; font-size: 0.85rem }

.vacant {
  justify-content: center;
  padding-inline: 0.75em;
  border: 1.5px dashed color-mix(in srgb, var(--muted-foreground) 45%, transparent);
  border-radius: 6px;
  background: var(--background);
}

.vacant .prompt { color: var(--muted-foreground); font: italic 1.15em / 1.25 var(--font-heading) }

aside { gap: 2rem; --cover-width: 2rem }
aside :global(section) { gap: 0.75rem }

@keyframes land { from { opacity: 0; scale: 0.92 } }
@media (prefers-reduced-motion) { .cover { animation: none } }

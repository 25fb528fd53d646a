.tile {
  position: relative;
  display: flex;
  flex-direction: column;
  gap: 0.5em;
  min-height: 11em;
  padding: 0.7em 0.55em 0.7em 0.95em;
  text-align: center;
  white-space: normal;
}

.cover { animation: land 0.4s ease-out }

/* On a book, the prompt is a library's paper label. */
.cover .prompt {
  padding: 0.3em 0.4em;
  border-radius: 2px;
  background: #fbf4e2;
  color: #3b3026;
  font-size: 0.82em;
  line-height: 1.25;
}

cite { margin-block: auto; font: 600 clamp(0.92rem, 2.6vw, 1.25rem) / 1.15 var(--font-heading); hyphens: auto }
.author { font-size: 0.82em; line-height: 1.25 }

/* One long title would otherwise stretch every square. */
cite, .author { display: -webkit-box; overflow: hidden; -webkit-box-orient: vertical; -webkit-line-clamp: 4 }
.author { -webkit-line-clamp: 2 }

.can-move {
  position: absolute;
  inset: auto -0.3em -0.3em auto;
  display: grid;
  padding: 0.3em;
  border: 2px solid var(--card);
  border-radius: 50%;
  background: #f3dfae;
  color: #3b3026;
}

.can-move :global(svg) { width: 0.85em; height: 0.85em }

.vacant {
  justify-content: center;
  padding-inline: 0.75em;
  border: 1.5px dashed color-mix(in srgb, var(--muted-foreground) 45%, transparent);
  border-radius: 6px;
  background: var(--background);
}

.vacant .prompt { color: var(--muted-foreground); font: italic 1.15em / 1.25 var(--font-heading) }

@keyframes land { from { opacity: 0; scale: 0.92 } }
@media (prefers-reduced-motion) { .cover { animation: none } }

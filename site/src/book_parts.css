.book-line { display: flex; align-items: start; gap: 0.9rem; min-width: 0 }
.book-line > div { display: grid; flex: 1; gap: 0.35rem; align-self: center; min-width: 0 }
.book-line > div > :global(*) { margin: 0 }
cite { font: 600 1.1rem / 1.25 var(--font-heading) }

.cover { flex: none; width: var(--cover-width, 2.75rem); aspect-ratio: 2 / 3 }

/* Two gilt rules stand for the lettering. */
.cover::after {
  content: "";
  display: block;
  height: 12%;
  margin: 35% 18% 0 32%;
  border-block: 2px solid #f3dfaeb0;
}

.ticks { display: flex; flex-wrap: wrap; gap: 0.3rem; padding: 0; list-style: none }
.ticks li { margin: 0; padding: 0.1rem 0.6rem; border-radius: 0.8rem; background: var(--muted); font-size: 0.85rem }
.ticks .filling { background: #f3dfae; color: #3b3026 }

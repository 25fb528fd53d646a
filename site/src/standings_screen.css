.leaders { display: flex; align-items: center; gap: 0.9rem; padding-block: 0.5rem }
.leaders :global(svg) { flex: none; width: 2rem; height: 2rem; color: light-dark(#a87413, #e3b655) }
.leaders h2 { margin: 0 }
.reader { display: flex; align-items: center; gap: 0.6rem }
.who { display: flex; flex-wrap: wrap; align-items: center; gap: 0.15rem 0.6rem }
.points { font-size: 1.2rem; font-weight: 700 }
.standings :global(tr:has(.me)) { --row-background: color-mix(in srgb, var(--primary) 6%, var(--card)) }
.standings :global(th:first-child) { width: 4.5rem }

/* A phone has room for the place, the reader and the score. */
@media (max-width: 45rem) {
  .standings :global(tr > :is(:nth-child(3), :nth-child(5))) { display: none }
}

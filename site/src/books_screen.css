.facts { gap: 0.1rem 1.1rem; font-size: 0.9rem }
.list > li { padding-block: 1rem }
.change { display: grid; justify-items: start; gap: 0.35rem; padding: 0.75rem; border: 1px dashed var(--border); border-radius: var(--radius) }
.change > :global(*) { margin: 0 }

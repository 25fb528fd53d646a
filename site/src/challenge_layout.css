.sections {
  display: flex;
  gap: clamp(0.7rem, 3vw, 1.75rem);
  margin-block: 1rem 1.5rem;
  font-size: clamp(0.9rem, 3.5vw, 1rem);
  overflow-x: auto;
  border-bottom: 1px solid var(--border);
}

.sections a {
  display: flex;
  align-items: center;
  gap: 0.35rem;
  padding-block: 0.6rem;
  border-bottom: 2px solid transparent;
  color: var(--muted-foreground);
  font-weight: 500;
  text-decoration: none;
  white-space: nowrap;
  outline-offset: -2px;
}

.sections a:hover { color: var(--foreground) }
.sections a[aria-current] { border-color: var(--primary-text); color: var(--primary-text) }

@media print { .sections { display: none } }

.book-form { max-width: 56rem }
fieldset { padding: 0; border: 0 }
.choices { display: grid; grid-template-columns: repeat(auto-fill, minmax(15rem, 1fr)); gap: 0.5rem }

.choices label {
  width: auto;
  padding: 0.65rem 0.8rem;
  border: 1px solid var(--border);
  border-radius: var(--radius);
  background: var(--card);
  cursor: pointer;
}

.choices label:has(:checked) {
  border-color: var(--primary-text);
  background: color-mix(in srgb, var(--primary) 8%, var(--card));
}

.choices small { display: block; color: var(--muted-foreground) }

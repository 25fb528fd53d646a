section { padding-top: 0; border: 0 }
.challenges { display: grid; gap: 1rem; padding: 0; list-style: none }

.challenges li {
  position: relative;
  display: flex;
  flex-wrap: wrap;
  align-items: center;
  gap: 1rem 3rem;
}

.challenges li:hover { border-color: var(--primary-text) }
.about { display: grid; flex: 1 1 18rem; gap: 0.5rem }
.about > :global(*) { margin: 0 }
.so-far { display: grid; gap: 0.4rem; --shelf-height: 3.5rem }
h3 { font-size: 1.5rem }
h3 a { text-decoration: none }

/* The title's link covers its whole row. */
h3 a::after { content: ""; position: absolute; inset: 0 }

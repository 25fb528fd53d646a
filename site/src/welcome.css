.welcome {
  display: grid;
  align-content: center;
  gap: 2rem 5rem;
  max-width: 64rem;
  min-height: 100dvh;
  margin-inline: auto;
  padding: 1.5rem;
}

.pitch { display: grid; gap: 1rem }
.pitch > * { margin: 0 }
.eyebrow { color: var(--primary-text); font-weight: 600; letter-spacing: 0.1em; text-transform: uppercase }
h1 { font-size: clamp(2rem, 5vw, 3.1rem); line-height: 1.05 }
.example { display: grid; grid-template-columns: repeat(3, minmax(0, 9.5rem)); gap: 0.75rem }

@media (min-width: 56rem) {
  .welcome { grid-template-columns: 1fr 24rem }
  .entrance { grid-area: 1 / 2 / span 2; align-self: center }
}

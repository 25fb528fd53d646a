.shelf {
  display: flex;
  align-items: end;
  gap: 2px;
  width: fit-content;
  max-width: 19rem;
  height: var(--shelf-height, 1.9rem);
  padding-inline: 3px;
  border-bottom: 3px solid light-dark(#b9a284, #6b5a45);
  print-color-adjust: exact;
}

i { width: calc(var(--shelf-height, 1.9rem) / 3); height: 70%; border-radius: 2px 2px 0 0; background: var(--muted) }

.filled {
  height: 88%;
  background: linear-gradient(transparent 16%, #f3dfaeb0 0 21%, transparent 0) var(--cloth);
}

.filled:nth-child(3n) { height: 100% }
.filled:nth-child(4n + 1) { height: 78% }

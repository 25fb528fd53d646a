.prompt-row { display: flex; flex: 1; align-items: center; gap: 0.25rem; min-width: 0 }
.prompt-row > div { display: grid; flex: 1 }
.prompt-row b { font-weight: 500 }

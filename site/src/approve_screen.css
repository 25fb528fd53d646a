.requests, .claimed { display: grid; padding: 0; list-style: none }
.requests { grid-template-columns: repeat(auto-fill, minmax(min(20rem, 100%), 1fr)); gap: 1rem }
.requests > li { display: flex; flex-direction: column; gap: 1rem; margin: 0 }
.requests > li > * { margin-block: 0 }
.claimed { gap: 0.4rem }
.claimed li { display: flex; align-items: start; gap: 0.5rem; margin: 0 }
.claimed :global(svg) { flex: none; margin-top: 0.2em; color: var(--primary-text) }
.claimed small { display: block }
.claimed button { flex: none; margin-inline-start: auto }
.claimed .badge { flex: none }
.alterations p { margin-block: 0 0.2rem }
.alterations ins { font-weight: 600; text-decoration: none }
.struck .wording { text-decoration: line-through; color: var(--muted-foreground) }
.requests form:not(:has(*)) { display: none }
.requests > li > .verdicts { margin-top: auto }
.approve { background: #2f6247; color: white }
.approve:hover { background: #264f39 }
.same-author p { margin: 0; white-space: normal }
.titles { margin-block: 0.4rem 0; padding-inline-start: 1.2rem }

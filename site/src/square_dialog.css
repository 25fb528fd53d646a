h2 { font-size: 1.5rem }
.advice { display: grid; gap: 0.25rem }
.ideas { display: grid; gap: 0.6rem; --cover-width: 1.5rem }

.facts { gap: 0.1rem 1.1rem; font-size: 0.9rem }
.list > li { padding-block: 1rem }

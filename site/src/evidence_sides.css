.evidence { display: grid; gap: 0.75rem }
h2 { padding-bottom: 0.4rem; border-bottom: 3px solid var(--side); color: var(--side) }
article { display: grid; gap: 0.6rem; padding: 1rem }
h2, h3, p, article, article > * { margin: 0 }

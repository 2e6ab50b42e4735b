.answer { display: grid; gap: 0.4rem; padding: 0.75rem 1rem; border-inline-start: 3px solid var(--primary); background: var(--muted); break-inside: avoid }
.answer .row { --gap: 0.5rem; margin-top: 0.2rem }
.answer :global(button:not(.ghost)) { border: 1px solid var(--border); background: var(--card) }
.former { display: grid; gap: 0.9rem }
h2 { margin: 0.5rem 0 0; font-size: 1.6rem }
h3 { font-family: var(--font-heading); font-size: 1.4rem }
h3, p { margin: 0 }

.signs { display: grid; grid-template-columns: repeat(auto-fit, minmax(min(19rem, 100%), 1fr)); gap: 1.25rem; --side: var(--muted-foreground) }
.sign { display: grid; gap: 0.4rem; align-content: start; justify-items: start; padding: 1rem 1.25rem; border-radius: var(--radius); background: color-mix(in srgb, var(--side) 9%, var(--background)) }
.sign .eyebrow { color: var(--side) }
h3 { font-family: var(--font-heading); font-size: 1.5rem }
.limit { --side: var(--primary-text); border: 1px solid var(--side) }
.limit.in-doubt { --side: light-dark(#7d5a00, #ecc65b) }
.sign > :is(h3, p) { margin: 0 }
.sign > :global(button) { margin-top: 0.35rem; border: 1px solid var(--side); background: var(--card) }

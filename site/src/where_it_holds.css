.signs { display: grid; grid-template-columns: repeat(auto-fit, minmax(min(19rem, 100%), 1fr)); gap: 1.25rem; --side: var(--muted-foreground) }
.sign { display: grid; gap: 0.4rem; align-content: start; justify-items: start; padding: 1rem 1.25rem; border-radius: var(--radius); background: color-mix(in srgb, var(--side) 9%, var(--background)) }
.sign .eyebrow { color: var(--side) }
h3 { font-size: 1.25rem }
.limit { --side: var(--primary-text); border: 1px solid var(--side) }
.limit.in-doubt { --side: light-dark(#7d5a00, #ecc65b) }

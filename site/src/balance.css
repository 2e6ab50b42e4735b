.balance { display: grid; grid-template-columns: 1fr 1fr; flex: none; width: 15rem; font-size: 0.85rem; font-weight: 600 }
.balance > div { display: grid; gap: 0.3rem; padding: 0.25rem 2px; color: var(--side) }
.supports { justify-items: end; border-inline-end: 1px solid var(--muted-foreground) }
span { padding-inline: 0.4rem }
i { height: 0.85rem; border-radius: 2px; background: var(--side); print-color-adjust: exact }

p { margin-bottom: 0.75rem }
.dots { display: inline-flex; flex-wrap: wrap; align-items: center; gap: 0.3rem }
.dots span { margin-inline-start: 0.4rem; font-variant-numeric: tabular-nums }
i { width: 1rem; height: 1rem; border: 2px solid var(--side); border-radius: 50%; print-color-adjust: exact }
i.filled { background: var(--side) }

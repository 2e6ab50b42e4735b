.particulars { display: grid; grid-template-columns: auto 1fr; gap: 0.3rem 1.5rem; align-items: baseline }
dt, dd { margin: 0 }
dt { color: var(--muted-foreground) }
article { padding-top: 1.25rem; border-top: 1px solid var(--border) }
article > :global(.answer) { margin-top: 1rem }

@media print {
  button { display: none }
  article { break-inside: avoid }
}

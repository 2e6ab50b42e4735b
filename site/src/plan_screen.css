.planner { display: grid; gap: 1.5rem; align-items: start }
.results { min-width: 0 }
.plan-bar { padding: 0.6rem 1rem; border-radius: var(--radius); background: var(--muted) }
.plan-bar p { margin: 0 }
.plan-bar .end { border: 1px solid var(--border); background: var(--card) }
.results h2 { margin: 0.5rem 0 0; font-size: 1.6rem }

@media screen and (min-width: 56rem) {
  .planner { grid-template-columns: 18rem 1fr }
}

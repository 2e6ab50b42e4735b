.themes { display: grid; grid-template-columns: repeat(auto-fit, minmax(min(15rem, 100%), 1fr)); gap: 1.25rem }
.choice { margin-top: 0.7rem }
.choice > * { margin-block: 0 }
.choice small { display: block; padding-inline-start: 1.5rem; line-height: 1.3 }
.tags { display: flex; flex-wrap: wrap; gap: 0.3rem; margin: 0; padding: 0; list-style: none }
.tags li { margin: 0 }
.tags li > * { display: block; padding: 0.05rem 0.55rem; border-radius: 1rem; font-size: 0.78rem; background: var(--muted); color: var(--foreground) }
.tags li > mark { background: var(--primary); color: var(--primary-foreground) }

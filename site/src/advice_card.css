article, .summary { display: grid; gap: 0.9rem }
h3, h4, p { margin: 0 }
h3 { font-family: var(--font-heading); font-size: 1.4rem }
h4 { padding-bottom: 0.3rem; border-bottom: 2px solid var(--side); color: var(--side) }
.sides { display: grid; grid-template-columns: repeat(auto-fit, minmax(min(17rem, 100%), 1fr)); gap: 1.25rem }
.matches { display: grid; gap: 0.9rem; align-content: start }
.case { display: grid; gap: 0.3rem }
.case a { font-weight: 600 }

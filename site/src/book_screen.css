.filters { display: flex; flex-wrap: wrap; gap: 0.75rem 2rem; align-items: end; justify-content: space-between }
.finder { display: grid; grid-template-columns: 3fr 2fr; gap: 0.5rem; width: min(26rem, 100%) }
article { display: flex; flex-wrap: wrap; gap: 0.75rem 2rem; align-items: center; padding-block: 1.1rem; border-bottom: 1px solid var(--border) }
.words { display: grid; gap: 0.4rem; flex: 1 1 20rem; min-width: 0 }
h2 { font-size: 1.45rem }
article, .words, h2 { margin: 0 }

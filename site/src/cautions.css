.reasons, p, ul, li { margin: 0 }
.reasons, ul { display: grid; gap: 0.3rem; padding: 0 }
li { display: flex; flex-wrap: wrap; gap: 0.2rem 0.5rem; align-items: baseline; overflow-wrap: anywhere }
.badge { white-space: normal }

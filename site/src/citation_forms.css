.picker { --gap: 0.35rem }
.picker :global(input) { width: 100% }
.row { --gap: 1.25rem }
.profile { --gap: 0.5rem; padding: 1rem; overflow-wrap: anywhere }
.profile :is(h3, p, ul, li) { margin-block: 0 }

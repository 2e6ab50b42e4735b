.picker { --gap: 0.35rem }
.picker :global(input) { width: 100% }
.row { --gap: 1.25rem }

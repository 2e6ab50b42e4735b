form { max-width: none; gap: 0.75rem }
form > p { margin: 0 }

/* The table scrolls by itself, so that Save stays in view. */
form > :global(.checklist) { max-height: max(16rem, 100dvh - var(--look-bars) - 21rem) }
form > :global(footer) { margin: 0; padding: 0; border: 0 }
small { display: block; padding-inline-start: 1.75rem }

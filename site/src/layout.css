.brand { font-family: var(--font-heading); font-size: 1.05rem }
.who { display: flex; align-items: center; gap: 0.5rem; color: inherit; text-decoration: none; line-height: 1.2 }
.who .wide-only { max-width: 10rem; overflow: hidden; text-overflow: ellipsis; white-space: nowrap }
.who small { display: block; color: var(--muted-foreground) }
.signed-out { visibility: hidden }

/* On a tablet, the bar only has room for one row if it drops these. */
@media (48rem < width < 70rem) {
  .who .wide-only, nav :global(svg) { display: none }
}

@media print {
  header > .row { display: none }
}

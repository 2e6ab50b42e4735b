@import "stet/look";

@palette { color: #1f4e79; gray: warm }

:root {
  --font-size: 15px;
  --font-heading: "Iowan Old Style", Charter, "Bitstream Charter", "Palatino Linotype", Georgia, serif;
}

h1 { font-size: 1.9rem; line-height: 1.2 }
h2 { font-family: var(--font-heading); font-size: 1.35rem }
h1, h2, h3, p { overflow-wrap: anywhere }
.eyebrow { font-size: 0.72rem; font-weight: 600; letter-spacing: 0.07em; text-transform: uppercase; color: var(--muted-foreground) }
.lede { max-width: 46rem; font-size: 1.05rem; white-space: pre-line }
.halves { display: grid; grid-template-columns: repeat(auto-fit, minmax(clamp(40%, 21rem, 100%), 1fr)); gap: 1.25rem; align-items: start }
.short-form { max-width: 26rem }
dialog.roomy { width: min(38rem, calc(100vw - 2rem)); max-width: none }
.alert { max-width: none }
.list small { white-space: normal; overflow-wrap: anywhere }
.list h3 { margin: 0 }
.note { white-space: pre-line }
:is(h2, h3) > a { color: inherit; text-decoration: none }
:is(h2, h3) > a:hover { text-decoration: underline }

/* On a phone, toasts stay clear of the navigation. */
@media (max-width: 48rem) {
  .toasts { --toasts-inset: auto 1rem 5rem auto }
}

/* The two sides of the evidence have the same colors everywhere. */
.supports { --side: light-dark(#0b6b66, #5fcfc4) }
.contradicts { --side: light-dark(#a8480f, #f5a26b) }
.badge:is(.supports, .contradicts) { color: var(--side); background: color-mix(in srgb, var(--side) 12%, transparent) }

/* Signing in */
.sign-in { width: 100%; max-width: 24rem; margin-inline: auto }
.sign-in-again { width: 26rem; border: 0; background: none; box-shadow: none }
.sign-in-again[open] { display: grid; gap: 1rem }
.sign-in-again > .row { order: -1 }
.sign-in-again::backdrop { background: var(--background) }
fieldset[name=code] { display: contents }

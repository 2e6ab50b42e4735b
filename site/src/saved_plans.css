.link { white-space: normal; overflow-wrap: anywhere; text-align: start }
.link[aria-current] { font-weight: 700 }
h2, ul, form { margin-block: 0 }
form { gap: 0.5rem }
.reworded { display: block; margin-top: 0.5rem; white-space: normal; overflow-wrap: anywhere }
.reworded p { margin: 0 }
.reworded ul { padding: 0; list-style: none }
.reworded li { margin-top: 0.6rem }

@media print {
  .saved-plans { display: none }
}

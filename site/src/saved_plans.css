.link { white-space: normal; overflow-wrap: anywhere; text-align: start }
h2, ul, form { margin-block: 0 }
form { gap: 0.5rem }

@media print {
  .saved-plans { display: none }
}

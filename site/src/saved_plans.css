.link { white-space: normal; overflow-wrap: anywhere; text-align: start }
form { gap: 0.5rem }

@media print {
  .saved-plans { display: none }
}

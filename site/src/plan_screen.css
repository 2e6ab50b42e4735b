.planner { display: grid; gap: 1.5rem; align-items: start }
.results { min-width: 0 }

@media screen and (min-width: 56rem) {
  .planner { grid-template-columns: 18rem 1fr }
}

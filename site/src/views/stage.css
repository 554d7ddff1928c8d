.census { display: grid; grid-template-columns: minmax(0, 5fr) minmax(21rem, 6fr); gap: 1.25rem; align-items: start }

.working { display: grid; grid-template-columns: repeat(auto-fit, minmax(min(22rem, 100%), 1fr)); gap: 0.85rem; align-items: start }

/* This gives the table room for all seven of its columns. */
@media (min-width: 1260px) {
  .census { grid-template-columns: minmax(0, 5fr) minmax(31.5rem, 6fr) }
}

@media (max-width: 960px) {
  .census, .working { order: 2 }
}

@media (max-width: 640px) {
  .census { grid-template-columns: minmax(0, 1fr) }
}

.census { display: grid; grid-template-columns: minmax(0, 5fr) minmax(21rem, 6fr); gap: 1.25rem; align-items: start }

/* This gives the table room for all seven of its columns. */
@media (min-width: 1260px) {
  .census { grid-template-columns: minmax(0, 5fr) minmax(31.5rem, 6fr) }
}

@media (max-width: 960px) {
  .census { order: 2 }
}

@media (max-width: 640px) {
  .census { grid-template-columns: minmax(0, 1fr) }
}

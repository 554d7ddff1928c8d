.census { display: grid; grid-template-columns: minmax(0, 5fr) minmax(21rem, 6fr); gap: 1.25rem; align-items: start }

@media (max-width: 960px) {
  .census { order: 2 }
}

@media (max-width: 640px) {
  .census { grid-template-columns: minmax(0, 1fr) }
}

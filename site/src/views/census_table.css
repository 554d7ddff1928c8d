.card { --background: var(--card); container-type: inline-size; min-width: 0; padding-inline: min(1rem, 2.5vw) }
button[aria-pressed="true"] { background: var(--primary); color: var(--primary-foreground) }
.coefficient, .order, .genus, .picked { font-size: 1.1rem }
.notes { display: flex; flex-wrap: wrap; gap: 0.25rem }
.row.end { --gap: 0.35rem }
.own { background: var(--color-f); color: var(--night) }

/* If the table scrolled sideways, it could hide a minus sign. */
.card :global(:is(th, td)) { min-width: 0; padding-inline: 0.3rem }
.card :global(:is([aria-label="Notes"], [data-label="Notes"])) { padding-inline-start: 1rem }

/* Where seven columns don't fit, a row's notes go under its numbers. */
@container (max-width: 29rem) {
  .card :global(table) { display: grid; grid-template-columns: repeat(6, minmax(min-content, auto)) }
  .card :global(:is(thead, tbody, tr)) { display: grid; grid-column: 1 / -1; grid-template-columns: subgrid }
  .card :global(tr) { align-items: center; padding-block: 0.3rem; border-bottom: 1px solid var(--border) }
  .card :global(:is(th, td)) { width: auto; height: auto; padding: 0 0.2rem; border: 0; box-shadow: none }
  .card :global(:is([aria-label="Notes"], [data-label="Notes"])) { grid-area: 2 / 1 / 3 / 6; padding-inline-start: 0.2rem }
  .coefficient, .order, .genus { font-size: 1rem }
}

/* On a small phone, so does its button. */
@container (max-width: 21rem) {
  .card :global(table) { grid-template-columns: repeat(5, minmax(min-content, auto)) }
  .card :global(:is([aria-label="Notes"], [data-label="Notes"])) { grid-column-end: 5 }
  .card :global(:is([aria-label="Show"], [data-label="Show"])) { grid-area: 2 / 5; justify-self: end }
}

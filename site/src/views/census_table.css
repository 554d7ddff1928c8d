.card { --background: var(--card); min-width: 0; padding-inline: 1rem }
button[aria-pressed="true"] { background: var(--primary); color: var(--primary-foreground) }
.coefficient, .picked { font-size: 1.1rem }
.notes { display: flex; flex-wrap: wrap; gap: 0.25rem; padding-inline-start: 0.3rem }
.own { background: var(--first); color: var(--night) }

/* If the table scrolled sideways, it could hide a minus sign. */
.card :global(:is(th, td)) { min-width: 0; padding-inline: 0.3rem }

.card { --background: var(--card); min-width: 0 }
button[aria-pressed="true"] { background: var(--primary); color: var(--primary-foreground) }
.coefficient, .picked { font-size: 1.1rem }
.notes { display: flex; flex-wrap: wrap; gap: 0.25rem }
.own { background: var(--first); color: var(--night) }

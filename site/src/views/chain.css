.chain { display: flex; flex-wrap: wrap; gap: 0.6rem 0; margin: 0; padding: 0; list-style: none }

li { display: flex; align-items: center; max-width: 100%; margin: 0 }
li:not(:last-child)::after { content: "→" / ""; padding-inline: 0.35rem; color: var(--muted-foreground) }

button {
  display: grid;
  flex: 0 1 auto;
  justify-items: center;
  justify-content: center;
  gap: 0.15rem;
  min-width: 5.75rem;
  padding: 0.45rem 0.7rem 0.6rem;
  border: 1px solid var(--border);
  border-radius: 0.6rem;
  background: var(--card);
  white-space: normal;
}

li:last-child button { background: color-mix(in srgb, var(--gold) 25%, var(--card)) }
button:hover { border-color: var(--ink) }
button[aria-current] { border-color: var(--ink); box-shadow: 0 0 0 2px var(--ink) }

small { color: var(--muted-foreground); font-size: 0.85rem }
li:last-child small { color: inherit }
.triple { font-size: 1.1rem }

/* With forced colors, the look gives the current step HighlightText, which needs its own ground. */
@media (forced-colors: active) {
  li button[aria-current] { background: Highlight; color: HighlightText }
  small { color: inherit }
}

.page {
  display: grid;
  grid-template-columns: minmax(0, 1fr);
  gap: 1.1rem;
  max-width: 92rem;
  margin-inline: auto;
  padding: 1.1rem clamp(0.9rem, 2.5vw, 2rem) 3rem;
}

header { display: flex; flex-wrap: wrap; align-items: end; gap: 0.6rem 1.5rem }
hgroup { width: 23rem }
header :global([role="tablist"]) { flex: 1 1 25rem }
h1 { font-size: clamp(1.6rem, 4vw, 2.1rem); font-weight: 500 }
header :global([role="tab"]) { font-size: 1rem }

.workspace {
  display: grid;
  grid-template-columns: 23rem minmax(0, 1fr);
  gap: 1.5rem;
  align-items: start;
  margin: 0;
  padding: 0;
}

.stack { --gap: 0.85rem; min-width: 0 }

/* In one column, the picture and its buttons come straight after the fields. */
@media (max-width: 960px) {
  .workspace { grid-template-columns: minmax(0, 1fr); gap: 0.85rem }
  .panel, .stage { display: contents }
  .workspace :global(.card) { order: 1 }
  .workspace :global(.chain) { order: 2 }
  .workspace :global(.identity) { order: 3 }
}

/* All four tabs show at once, even if the longest has to take two lines. */
@media (max-width: 440px) {
  header :global([role="tablist"]) { justify-content: space-between; gap: 0.75rem }
  header :global([role="tab"]) { flex: 0 1 auto; min-width: min-content; height: auto; min-height: 2.5rem; font-size: 0.9rem; white-space: normal }
}

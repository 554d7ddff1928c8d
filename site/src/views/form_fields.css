fieldset { display: grid; gap: 0.6rem; min-width: 0; margin: 0; padding: 0; border: 0 }

.polynomial {
  display: grid;
  grid-template-columns: auto repeat(3, minmax(0, 1fr) auto);
  align-items: center;
  gap: 0.35rem;
  font-size: 1.2rem;
  white-space: nowrap;
}

/* Long coefficients get a line each, so that no digit is hidden. */
.polynomial:has(.long) { grid-template-columns: auto minmax(0, 1fr) auto }
.polynomial:has(.long) input { grid-column: 2 }

@media (max-width: 359px) {
  .polynomial:has(.medium) { grid-template-columns: auto minmax(0, 1fr) auto }
  .polynomial:has(.medium) input { grid-column: 2 }
}

input { width: 100%; min-width: 0; padding-inline: 0.2rem; font: inherit; text-align: center }

.name {
  width: 1.75rem;
  margin-inline-end: 0.15rem;
  border-radius: 50%;
  background: var(--ink);
  color: var(--night);
  line-height: 1.75rem;
  text-align: center;
}

footer {
  display: grid;
  grid-template-columns: repeat(auto-fit, minmax(min(22rem, 100%), 1fr));
  gap: 1.25rem 2rem;
  margin-top: 1rem;
  padding-top: 1.5rem;
  border-top: 1px solid var(--border);
}

h2 { margin: 0 0 0.35rem; font: 500 1.25rem var(--font-math) }
p { margin: 0; color: var(--muted-foreground); line-height: 1.6 }

@import "stet/look";

@palette { color: #3b3f9e; gray: warm }

:root {
  --font-math: "STIX Two Text", "Iowan Old Style", Cambria, "Times New Roman", serif;
  --font-heading: var(--font-math);
  --paper: light-dark(#faf6ee, #100e0b);

  /* The picture is a night sky in both themes, so these never change. */
  --night: #11132e;
  --chalk: #f6f1e4;
  --gold: #f3c35b;
  --color-f: #ff8a70;
  --color-g: #6fe3e1;
  --color-composite: #a9e065;
  --ink: var(--chalk);
}

html, body { background: var(--paper) }

/* What's scrolled into view stops short of the window's edge, with room for its card's top. */
#verdict, #product, .alert { scroll-margin-block: 2rem }

.math {
  font-family: var(--font-math);
  font-variant-numeric: lining-nums;
}

/* This keeps words in the picture readable on any tile. */
.outlined {
  fill: var(--chalk);
  stroke: var(--night);
  stroke-width: 4;
  stroke-linejoin: round;
  paint-order: stroke;
  font-size: 18px;
}

/* Whatever belongs to one of the forms has its color. */
.form-f { --ink: var(--color-f) }
.form-g { --ink: var(--color-g) }
.form-F { --ink: var(--color-composite) }

/* These are the parts that the side panels share. */
.examples { display: flex; flex-wrap: wrap; gap: 0.35rem }
.examples button { border-radius: 1rem; font-weight: 400 }

.card h2 { font: 500 1.6rem / 1.2 var(--font-math); letter-spacing: 0 }

.facts {
  display: grid;
  grid-template-columns: auto minmax(0, 1fr);
  align-items: center;
  gap: 0.5rem 1rem;
  margin: 0;
}

.facts dt { color: var(--muted-foreground) }

.facts dd {
  display: flex;
  flex-wrap: wrap;
  align-items: center;
  gap: 0 0.75rem;
  margin: 0;
  font: 1.1rem var(--font-math);
  overflow-wrap: anywhere;
}

.remark { padding: 0.7rem 0.85rem; border-radius: 0.5rem; background: var(--muted); line-height: 1.5 }
.golden { background: color-mix(in srgb, var(--gold) 25%, var(--card)) }

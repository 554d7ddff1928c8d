@import "stet/look";

@palette { color: #3b3f9e; gray: warm }

:root {
  --font-math: "STIX Two Text", "Iowan Old Style", Cambria, "Times New Roman", serif;
  --font-heading: var(--font-math);
  --paper: light-dark(#faf6ee, #14141c);

  /* The picture is a night sky in both themes, so these never change. */
  --night: #11132e;
  --chalk: #f6f1e4;
  --gold: #f3c35b;
  --first: #ff8a70;
  --second: #6fe3e1;
}

html, body { background: var(--paper) }

.math {
  font-family: var(--font-math);
  font-variant-numeric: lining-nums;
}

/* Whatever belongs to one of the two forms has its color. */
.form-f { --ink: var(--first) }
.form-g { --ink: var(--second) }

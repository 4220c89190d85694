@import "stet/look";

@palette { color: #6a4bb0; gray: warm }

:root {
  --font-size: 15px;
  --font-heading: "Iowan Old Style", "Palatino Linotype", Georgia, serif;
  --radius: 9px;

  /* The art has dark outlines, so it's shown on a light ground in dark mode too. */
  --paper: light-dark(#f5eee1, #c9c0b4);
  --paper-ink: #2b2333;
}

[role="tablist"] { flex: none }

.portrait { display: block; width: 100% }

.eyebrow {
  margin: 0;
  font: 600 0.75rem var(--font-sans);
  letter-spacing: 0.06em;
  text-transform: uppercase;
  color: var(--muted-foreground);
}

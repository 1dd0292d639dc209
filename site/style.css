@import "stet/look";

@palette { color: #1f6b57; gray: warm }

:root {
  --radius: 8px;
  --font-size: 14px;
  --font-heading: "Iowan Old Style", "Palatino Linotype", Georgia, "Liberation Serif", serif;
  --paper: #fbf8ee;
  --clash: #f07800;
}

[data-kind=prosthetic] { --kind: #22705a }
[data-kind=costume] { --kind: #3b5f94 }
[data-kind=wound] { --kind: #b3202f }
[data-kind=mud] { --kind: #7a5527 }
[data-kind=note] { --kind: #7650a8 }

main { padding: 1rem 1.25rem }

.caption {
  margin: 0;
  color: var(--muted-foreground);
  font: 700 .72rem var(--font-sans);
  letter-spacing: .1em;
  text-transform: uppercase;
}

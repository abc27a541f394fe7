@import "stet/look";

@palette { color: #3b9fc7; gray: cool }

:root {
  --font-heading: "Iowan Old Style", "Palatino Linotype", Palatino, Georgia, serif;
}

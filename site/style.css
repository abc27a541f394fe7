@import "stet/look";

@palette { color: #3b9fc7; gray: cool }

:root {
  --ladder: #ff8a3d;
  --font-heading: "Iowan Old Style", "Palatino Linotype", Palatino, Georgia, serif;
}

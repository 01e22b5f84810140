@import "stet/look";

@palette { color: #16795a; gray: warm }

/* The bench keeps its colors in light and dark, as a real one would. */
:root {
  --radius: 10px;
  --font-size: 0.95rem;
  --mat: #161b21;
  --silkscreen: #e9f3ec;
  --highlight: #ffe14a;
  --alive: #6ff0b0;
  --dead: #ff6b62;
}

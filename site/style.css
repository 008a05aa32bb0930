@import "stet/look";

@palette { color: #b3362c; gray: warm }

:root {
  --font-heading: "Iowan Old Style", "Palatino Linotype", Palatino, Georgia, serif;
  --paint: #12352f;
  --gold: #f0c869;
  --paper: #fbf3df;
  --ink: #33261c;
  --clockwise: #f5a623;
  --counterclockwise: #2f7fd6;
  --good: #237a46;
  --bad: #c8322a;
}

h2, h3 { font-family: var(--font-heading) }
dialog { background: var(--paper); color: var(--ink) }
dialog h2 { margin: 0; font-size: 1.5rem }

body {
  background: repeating-linear-gradient(90deg, #0003 0 2px, transparent 2px 84px), var(--paint);
}

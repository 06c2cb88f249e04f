@import "stet/look";
@import "./room.css";

@palette { color: #1f6478; gray: cool }

:root {
  --radius: 0.6rem;
  --font-heading: Rockwell, "Roboto Slab", "DejaVu Serif", Georgia, serif;

  --plaster: light-dark(#f5ead2, #1c2130);
  --mortar: light-dark(#ebdec1, #181c29);
  --paper: light-dark(#fffdf7, #2a3042);
  --floor: light-dark(#9fb8ae, #343849);
  --floor-tile: light-dark(#acc3b9, #3a3f52);
  --steel: #27677c;
  --frame: #102c39;
  --glow: #ffd95a;
  --lift: 0 1px 2px #0002, 0 6px 16px -6px #0004;

  /* The wall takes what height the header and the floor leave. */
  --least-wall-size: 18rem;
  --wall-size: clamp(var(--least-wall-size), min(100svh - 13.5rem, 100vw - 36rem), 52rem);
}

h1, h2 { margin: 0; font-family: var(--font-heading); }
p { margin: 0; }

/* A sheet beside the wall, such as the one that says "Solved!". */
.paper-panel {
  gap: 0.6rem;
  padding: 1rem;
  border-radius: var(--radius);
  background: var(--paper);
  box-shadow: var(--lift);
}

/* The corridor is built of painted blocks. */
body {
  background:
    linear-gradient(var(--mortar) 2px, transparent 0) 0 0 / 8rem 4rem,
    conic-gradient(at 2px 50%, transparent 75%, var(--mortar) 0) 0 0 / 8rem 8rem,
    conic-gradient(at 2px 50%, transparent 75%, var(--mortar) 0) 4rem 4rem / 8rem 8rem,
    var(--plaster);
}

@media (max-width: 51rem) {
  :root { --wall-size: min(100vw - 1.5rem, 35rem, max(100svh - 25.5rem, 16rem)); }
}

@media (prefers-reduced-motion: reduce) {
  * { animation: none !important; transition: none !important; }
}

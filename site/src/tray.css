.tray { --rows: 3; display: grid; grid-template-columns: 1fr 1fr; gap: 0.6rem; }
.crowded { --rows: 4; }

/* Plain `.card` is a class of Stet's look, whose rules would come with the name. */
.stencil-card {
  --edge: light-dark(var(--frame), #dcebf0);
  position: relative;
  display: grid;
  grid-template-columns: 100%;
  justify-items: center;
  gap: 0;
  padding: 0.3rem 0.5rem 0.5rem;
  border-radius: var(--radius);
  background: var(--paper);
  box-shadow: var(--lift);
  cursor: grab;
  touch-action: none;
  user-select: none;
  -webkit-user-select: none;
}

.stencil-card[aria-current] { box-shadow: 0 0 0 3px var(--own), var(--lift); }
.owner { justify-self: start; display: flex; align-items: center; gap: 0.3rem; font-weight: 600; }
.shape { width: min(100%, var(--wall-size) / var(--rows) - 3.9rem); }

/* A laid stencil's card is an empty slot with a dashed edge, and a pinned one's is tacked shut. */
.is-laid { background: var(--mortar); box-shadow: none; }
.is-laid::before { content: ""; position: absolute; inset: 0; border: 2px dashed var(--edge); border-radius: inherit; }
.is-pinned::before { border: 1px solid var(--edge); }

.tack {
  position: absolute;
  inset: -0.35rem -0.35rem auto auto;
  display: grid;
  place-items: center;
  width: 1.4em;
  height: 1.4em;
  border-radius: 50%;
  rotate: 35deg;
  background: var(--edge);
  color: var(--paper);
  font-size: 1rem;
}

.tack :global(svg) { width: 1em; height: 1em; fill: currentColor; }

/* Beside a small wall, a card has room for the name or the stencil, but not both. */
@media (max-width: 62rem), (max-height: 39.5rem) {
  .owner { display: none; }
  .tack { font-size: 0.8rem; }
  .shape { width: min(100%, var(--wall-size) / var(--rows) - 1.9rem); }
}

@media (max-width: 51rem) {
  .tray { display: flex; flex-wrap: wrap; justify-content: center; gap: 0.5rem; }
  .stencil-card { width: min(25% - 0.4rem, 6rem); padding: 0.25rem; }
  .shape { width: min(100%, 3.4rem); }
}

.settings { display: grid; gap: 0.9rem; }
.settings button { justify-self: stretch; }
h1, h2 { font-size: 1.4rem; }
ol { margin: 0; padding-left: 1.2rem; }
.row button { background: var(--paper); }

/* There's room for either label, so that Undo and Redo don't move under the pointer. */
.clearing { min-width: 10.5em; }

.result { display: flex; flex-direction: column; max-height: 100%; }

/* The stencils go at least four to a row, and shrink to fit what height is left. */
.swatches {
  display: grid;
  grid-template-columns: repeat(auto-fit, minmax(min(4rem, 20%), 1fr));
  grid-auto-rows: minmax(0, 1fr);
  gap: 0.7rem;
  min-height: 0;
}

.swatches > :global(svg) { max-height: 100%; }

@media (max-width: 51rem) {
  .settings { grid-template-columns: 1fr 1fr; gap: 0.4rem 0.8rem; }
  .settings :is(h1, button) { grid-column: span 2; }
  h1, h2 { font-size: 1.1rem; }
}

@media (max-width: 25rem) {
  .row { --gap: 0.25rem; }
  .row button { padding-inline: 0.5rem; }
  .clearing { min-width: 9.5em; }
}

.tools { display: flex; flex-wrap: wrap; justify-content: center; gap: 0.4rem; }
.tools button { background: var(--paper); }

/* This has room for "Unpin", so that a press doesn't shift the other tools. */
.pin span { min-width: 2.7em; text-align: start; }

@media (max-width: 40rem) {
  .tools { gap: 0.25rem; }
  .tools button { padding-inline: 0.65rem; }
  .spare { display: none; }
}

@media (max-width: 22rem) {
  .spare-when-tiny { display: none; }
}

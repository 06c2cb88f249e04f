.tools { display: flex; flex-wrap: wrap; justify-content: center; gap: 0.4rem; }
.tools button { background: var(--paper); }

@media (max-width: 40rem) {
  .tools { gap: 0.25rem; }
  .tools button { padding-inline: 0.65rem; }
  .spare { display: none; }
}

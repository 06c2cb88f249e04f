.goal { display: grid; gap: 0.8rem; }

hgroup { display: grid; gap: 0.1rem; }
hgroup p { margin: 0; font-size: 0.72rem; font-weight: 600; letter-spacing: 0.08em; text-transform: uppercase; }
h1 { font-size: 1.4rem; overflow-wrap: anywhere; }

.target { width: min(100%, var(--wall-size) * 0.45); justify-self: center; }

.difficulty { display: grid; grid-template-columns: auto 1fr; align-items: center; gap: 0 0.6rem; }
.difficulty small { grid-column: span 2; color: var(--muted-foreground); }
.gauge { height: 0.45rem; border-radius: 1rem; background: #8883; overflow: hidden; }
.gauge div { height: 100%; background: #e2583e; }

@media (max-width: 51rem) {
  .goal { grid-template-columns: 5.5rem 1fr; gap: 0 0.8rem; }
  .target { grid-area: 1 / 1 / span 2; width: 100%; }
  h1 { font-size: 1.1rem; }

  /* This keeps the words out from under the sticker. */
  hgroup { padding-right: 1rem; }
}

.verdict { display: grid; animation: arrive 0.4s ease-out; }

@keyframes arrive { from { opacity: 0; scale: 0.92; } }

h2 { font-size: 1.7rem; }
#attempt { font-weight: 600; }
#commentary { color: var(--muted-foreground); }

.order { display: grid; grid-template-columns: repeat(auto-fill, minmax(5.8rem, 1fr)); gap: 0.25rem; margin: 0; padding: 0; }

.order li {
  display: grid;
  grid-template-columns: auto 1fr minmax(1rem, 2rem);
  align-items: center;
  gap: 0.2rem;
  padding: 0.3rem;
  border-radius: 0.4rem;
  background: #8881;
  font-size: 0.85rem;
}

.order [aria-current] { box-shadow: 0 0 0 2px var(--own); }
.onward { display: grid; gap: 0.4rem; }

.beam { stroke-width: 22; stroke-linecap: round; opacity: 0.6; }
.beside .beam { opacity: 0; }

@media (max-width: 51rem) {
  .verdict { gap: 0.3rem; padding: 0.75rem; }
  h2 { font-size: 1.3rem; }
  .order { order: 1; }
  .onward { display: flex; flex-wrap: wrap; }
  .onward > :global(*) { flex: 1 0 45%; }
}

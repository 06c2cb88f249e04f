.school { display: flex; flex-direction: column; min-height: 100dvh; }

header {
  display: flex;
  align-items: center;
  justify-content: space-between;
  height: 3.25rem;
  padding-inline: clamp(0.75rem, 3vw, 2rem);
  border-bottom: 0.25rem solid #e2583e;
  background: var(--frame);
}

.name {
  color: var(--glow);
  font: 700 clamp(0.9rem, 4.4vw, 1.3rem) var(--font-heading);
  text-decoration: none;
  white-space: nowrap;
}

.name span { color: #7db0c0; }

nav { display: flex; gap: 0.1rem; }

nav :is(a, button) {
  display: flex;
  align-items: center;
  gap: 0.4rem;
  padding: 0.55rem 0.7rem;
  border-radius: var(--radius);
  background: none;
  color: #dcebf0;
  font-weight: 500;
  text-decoration: none;
}

nav :is(a, button):hover { background: #ffffff1c; }
header :focus-visible { outline-color: var(--glow); }

@media (max-width: 44rem) {
  nav span { display: none; }
  nav :is(a, button) { padding: 0.7rem 2.4vw; }
}

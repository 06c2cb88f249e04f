.school { display: flex; flex-direction: column; min-height: 100dvh; }

header {
  display: flex;
  align-items: center;
  justify-content: space-between;
  height: 3.25rem;
  padding-inline: clamp(0.75rem, 3vw, 2rem);
  border-bottom: 0.25rem solid #e2583e;
  background: var(--frame);
}

.name {
  color: var(--glow);
  font: 700 clamp(0.9rem, 4.4vw, 1.3rem) var(--font-heading);
  text-decoration: none;
  white-space: nowrap;
}

.name span { color: #7db0c0; }

.gallery { display: grid; gap: 1.75rem; width: min(100%, 66rem); margin-inline: auto; padding: 1.5rem 1rem 3rem; }

h1 { font-size: 2rem; }
h2 { margin-bottom: 0.75rem; font-size: 1.25rem; }
small { font: 400 0.8rem var(--font-sans); color: var(--muted-foreground); }
h2 small { margin-left: 0.4rem; }

.photos { display: grid; grid-template-columns: repeat(6, minmax(0, 1fr)); gap: 1rem; }

.photo {
  position: relative;
  display: grid;
  align-content: start;
  padding: 0.55rem;
  background: var(--paper);
  box-shadow: var(--lift);
  color: inherit;
  text-decoration: none;
  rotate: 0.8deg;
  transition: rotate 0.15s, scale 0.15s;
}

.photo:nth-child(odd) { rotate: -1deg; }
.photo:hover { rotate: 0deg; scale: 1.04; }
.photo strong { margin-top: 0.4rem; }

.tally { color: var(--foreground); font-weight: 600; }
.unsolved :global(.lit) { fill: #6fa3b4; }

@media (max-width: 50rem) {
  .photos { grid-template-columns: repeat(3, minmax(0, 1fr)); gap: 0.6rem; }
  .photo, .photo small { font-size: 0.75rem; }
}

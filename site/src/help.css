.help { display: grid; gap: 0.9rem; }
h2 { font-size: 1.5rem; outline: none; }

.layers { --rim: 14px; display: grid; grid-template-columns: repeat(3, 1fr); gap: 0.75rem; }
figure { margin: 0; font-weight: 600; text-align: center; }
svg { display: block; width: 100%; border-radius: 0.4rem; background: var(--steel); }
.lit { fill: var(--glow); stroke: var(--steel); stroke-width: 6; }

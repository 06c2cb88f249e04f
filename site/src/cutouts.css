.cutout { transition: rotate 0.16s ease-out; pointer-events: none; }
.film { fill: currentColor; fill-opacity: var(--film, 0); stroke: var(--grid, none); stroke-width: 5; }
.casing, .rim { fill: none; stroke-linecap: round; }
.casing { stroke: var(--frame); stroke-width: calc(var(--rim, 5px) + 5px); }
.rim { stroke: currentColor; stroke-width: var(--rim, 5px); }

.laid { transition: translate 0.1s ease-out; }
.laid.chosen { --rim: 11px; --film: 0.1; }
.laid.beside-trace { --rim: 9px; }
.laid.beside-trace.chosen { --rim: 15px; }

.swatch { --film: 1; --grid: #102c3950; --rim: 8px; display: block; width: 100%; overflow: visible; }

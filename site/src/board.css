.board { cursor: grab; }
.board.holding { cursor: grabbing; }
.carried { --film: 0.9; --grid: #102c3950; opacity: 0.85; transition: opacity 0.15s; }
.carried.landed { opacity: 0.15; }

/* Stencils' outlines are colored, and run inside their doors. The trace is beaded, and runs between. */
.trace { fill: none; stroke-linecap: round; pointer-events: none; }
.backing { stroke: #000; stroke-width: 15; }
.dashes { stroke: #fff; stroke-width: 9; stroke-dasharray: 5 20; stroke-dashoffset: 2.5; }
.backing.lit-up { stroke-width: 22; }
.glow { stroke: #fff; stroke-width: 14; filter: drop-shadow(0 0 7px #fff); }

/* Outlines make way for the trace, and the doors' numbers make way for them. */
.board.traced { --number-shift: -9px; }

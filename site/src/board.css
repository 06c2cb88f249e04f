.board { cursor: grab; }
.board.holding { cursor: grabbing; }
.carried { --film: 0.9; --grid: #102c3950; opacity: 0.85; transition: opacity 0.15s; }
.carried.landed { opacity: 0.15; }

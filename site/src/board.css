.board { cursor: grab; }
.board.holding { cursor: grabbing; }
.carried { --film: 0.5; --rim: 2px; opacity: 0.6; }

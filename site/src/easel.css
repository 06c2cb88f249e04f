.easel { cursor: crosshair; outline: none; }
.cursor { fill: none; stroke-width: 10; }
.easel:focus-visible .cursor { stroke: #ff5470; }

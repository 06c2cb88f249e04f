.cabinet {
  width: var(--wall-size);
  padding: calc(var(--wall-size) / 70);
  border-radius: 0.7rem 0.7rem 0 0;
  background: var(--frame);
  box-shadow: 0 0 0 1px #ffffff14, 0 0 2rem #0003;
}

svg { display: block; width: 100%; }

#wall {
  overflow: visible;
  touch-action: none;
  user-select: none;
  -webkit-user-select: none;

  /* Scrolling to the wall also shows the students who run in front of it. */
  scroll-margin: 0.5rem 0 calc(var(--wall-size) / 4.5);
}

.inside { opacity: 0; transition: opacity 0.2s, fill 0.5s var(--wave); }
.open .inside { opacity: 1; }
.shade { fill: #2a120022; }

/* A door swings on its left edge. */
.door { transform-origin: 3px 50px; transition: transform 0.2s ease-out; }
.open .door { transform: matrix(0.15, 0.05, 0, 1, 0, 0); }
.door rect { fill: var(--steel); }
.open .door rect { fill: #4a94ab; }
.door path { stroke-linecap: round; }
.vents { stroke: #194b5d; stroke-width: 4; }
.handle { stroke: #76a9b9; stroke-width: 5; }
.door text { fill: #7db0c0; font-size: 16px; font-weight: 600; text-anchor: middle; translate: 0 var(--number-shift, 0); }

.dot { fill: var(--glow); opacity: 0; transition: opacity 0.15s; }
.open .dot { fill: var(--frame); }
.dotted .dot { opacity: 1; }

.thumbnail { border-radius: 0.3rem; background: var(--frame); }
.thumbnail rect { stroke: var(--frame); stroke-width: 0.06; }

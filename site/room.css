/* The room that README.md's rule 14 keeps. A press changes what's said and what's offered, and if
   that changed the height of the floor or the panel, the wall and the cards would shift under it.
   So each of these has a height that only the window decides. src/room.tests measures that. */

/* On a puzzle, the readings are the line that says how the wall stands, and the trace's line if
   it's on. Beside the wall, they and the notice have three lines between them. */
@media (width > 51rem) {
  .room-for-notice { height: 2lh; }
  .room-for-readings.traced ~ .room-for-notice { height: 1lh; }
}

/* In a narrow window they have two, and the notice covers the first. The type shrinks with the
   window, so that the longest line doesn't wrap into a third. */
@media (max-width: 51rem) {
  .room-for-readings, .room-for-notice { grid-area: 1 / 1; font-size: min(1em, 3.9vw); line-height: 1.25; }
  .room-for-readings { display: grid; align-content: center; height: 2lh; }
  .room-for-notice { align-self: center; width: min(100%, 24rem); }
  .room-for-readings.traced ~ .room-for-notice { align-self: start; }
}

/* The workshop has one line under the easel, whose type shrinks in the same way. */
.room-for-line { height: 1lh; font-size: min(1em, 4.5vw); }

/* With the panel's foot, a cut's room is no taller than a wall beside it, so it never pushes the
   floor down. Past 21rem it stops growing, since that holds two rows of stencils at full size in
   the widest panel.

   The heading, the grade, the two buttons and the gaps take about 12.6rem, and the stencils shrink
   to fit what's left. Beside the smallest wall that's two rows of 35 px, and room.tests asks for 32.
   So one more line or button would outgrow it, and so would a ninth stencil, in a third row. */
.room-for-cut { height: calc(clamp(var(--least-wall-size), var(--wall-size), 21rem) - var(--panel-foot)); }

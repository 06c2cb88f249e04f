#standing { font-weight: 600; }
#notice span { display: block; padding-inline: 0.7em; border-radius: 1em; background: var(--frame); color: var(--glow); }
.tip { margin-top: 0.7rem; padding-top: 0.7rem; border-top: 1px dashed #8886; }
.aids { display: flex; flex-wrap: wrap; align-items: center; justify-content: space-between; gap: 0.2rem 0.6rem; margin-top: 0.5rem; }
.aids label { margin: 0; }

/* Room is kept for the notice and the trace's line. A press changes what's said, and if that changed
   the floor's height, the wall and the cards would shift under it. */
@media (width > 51rem) {
  #notice { height: 2lh; }
  .traced ~ #notice { height: 1lh; }
}

@media (max-width: 51rem) {
  /* Here the notice covers the first line above the tools. */
  .readings, #notice { grid-area: 1 / 1; font-size: min(1em, 3.9vw); line-height: 1.25; }
  .readings { display: grid; align-content: center; height: 2lh; }
  #notice { align-self: center; width: min(100%, 24rem); }
  .traced ~ #notice { align-self: start; }
  .aids { row-gap: 0.7rem; margin-top: 0.7rem; }
  .tip { margin-top: 0.4rem; padding-top: 0.3rem; font-size: 0.8rem; line-height: 1.3; }
}

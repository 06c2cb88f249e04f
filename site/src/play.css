#standing { font-weight: 600; }
#notice span { display: block; padding-inline: 0.7em; border-radius: 1em; background: var(--frame); color: var(--glow); }
.tip { margin-top: 0.7rem; padding-top: 0.7rem; border-top: 1px dashed #8886; }
.aids { display: flex; flex-wrap: wrap; align-items: center; justify-content: space-between; margin-top: 0.7rem; }
.aids label { margin: 0; }

@media (max-width: 51rem) {
  /* The notice covers the line above the tools, so that nothing shifts under a finger. */
  #standing, #notice { grid-area: 1 / 1; }
  #notice { width: min(100%, 24rem); font-size: min(1em, 3.9vw); }
  .tip { margin-top: 0.4rem; padding-top: 0.3rem; font-size: 0.8rem; line-height: 1.3; }
}

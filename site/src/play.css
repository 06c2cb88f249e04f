#standing { font-weight: 600; }
#notice span { display: block; padding-inline: 0.7em; border-radius: 1em; background: var(--frame); color: var(--glow); }
.tip { margin-top: 0.7rem; padding-top: 0.7rem; border-top: 1px dashed #8886; }
.aids { display: flex; flex-wrap: wrap; align-items: center; justify-content: space-between; gap: 0.2rem 0.6rem; margin-top: 0.5rem; }
.aids label { margin: 0; }

@media (max-width: 51rem) {
  .aids { row-gap: 0.7rem; margin-top: 0.7rem; }
  .tip { margin-top: 0.4rem; padding-top: 0.3rem; font-size: 0.8rem; line-height: 1.3; }
}

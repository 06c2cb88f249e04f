.sticker {
  position: absolute;
  inset: -0.45rem -0.45rem auto auto;
  display: grid;
  padding: 0.45rem;
  border-radius: 50%;
  background: #78dd6b;
  box-shadow: var(--lift);
  color: var(--frame);
}

.gold { background: var(--glow); }

.corridor {
  flex: 1;
  display: grid;
  grid-template:
    ". poster wall panel ." auto
    "floor floor floor floor floor" 1fr
    / 1fr minmax(14rem, 18rem) auto minmax(14rem, 18rem) 1fr;
  column-gap: clamp(1rem, 2.2vw, 2.5rem);
  padding-top: 1.25rem;
  overflow: clip;
}

.poster {
  grid-area: poster;
  align-self: start;
  position: relative;
  margin-block: 0.75rem;
  padding: 1.25rem 1.1rem 1.1rem;
  background: var(--paper);
  box-shadow: var(--lift);
}

/* This is the tape that holds the poster up. */
.poster::before {
  content: "";
  position: absolute;
  inset: -0.7rem 33% auto;
  height: 1.4rem;
  rotate: -3deg;
  background: #f0c24bb0;
}

.wall { grid-area: wall; align-self: end; z-index: 1; }
.panel { --panel-foot: 0.3rem; grid-area: panel; padding-bottom: var(--panel-foot); }

.floor {
  grid-area: floor;
  display: grid;
  align-content: start;
  justify-items: center;
  gap: 0.6rem;
  min-height: max(8rem, var(--wall-size) / 4.5);
  padding: 0.9rem 0.5rem 0.5rem;
  border-top: 0.5rem solid var(--frame);
  text-align: center;
  background: repeating-conic-gradient(var(--floor) 0 25%, var(--floor-tile) 0 50%) 50% 0 / 9rem 4rem;
}

@media (max-width: 51rem) {
  .corridor {
    grid-template: "poster" "wall" "floor" "panel" 1fr / minmax(0, 1fr);
    padding-top: 0;
  }

  .poster, .panel { justify-self: center; width: min(100% - 1.5rem, 38rem); }
  .poster { margin-block: 0.5rem; padding: 0.5rem; }
  .poster::before { display: none; }
  .wall { justify-self: center; }
  .panel { padding-block: 0.5rem 0.75rem; }

  .floor {
    gap: 0.25rem;
    min-height: calc(var(--wall-size) / 4.5);
    padding: 0.3rem;
    border-top-width: 0.25rem;
    font-size: 0.85rem;
  }
}

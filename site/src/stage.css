.stage {
  position: relative;
  background: radial-gradient(circle, #1d3557 20%, #0e1a33);
}

.stage::before {
  content: "";
  position: absolute;
  inset: 0;
  background: linear-gradient(290deg, #b0656a, #54406f 40%, transparent 90%);
  opacity: 0;
  transition: opacity 1.2s;
}

.dawn::before { opacity: 0.8; }

canvas { position: relative; display: block; width: 100%; height: auto; aspect-ratio: 3 / 2; object-fit: cover; }
.snow { position: absolute; inset: 0; height: 100%; pointer-events: none; }

canvas:focus-visible { outline: 2px solid var(--primary); outline-offset: -6px; }
#keys { display: none; position: absolute; inset: auto 0 0.8rem; margin: 0; pointer-events: none; color: white; font-size: 0.8rem; text-align: center; }
canvas:focus-visible ~ #keys { display: block; }

.weather, .legend { position: absolute; margin: 0; pointer-events: none; color: var(--soft-foreground); }
.weather { top: 0.8rem; left: 1.1rem; }
.weather p { margin: 0; }
.clock { font: 2rem/1.2 var(--font-heading); font-variant-numeric: lining-nums tabular-nums; color: white; }
.gale { display: flex; align-items: center; gap: 0.35rem; font-size: 0.8rem; }

.legend { top: 1rem; right: 1.1rem; padding: 0; list-style: none; font-size: 0.8rem; }
.legend li { display: flex; align-items: center; gap: 0.35rem; margin: 0; }
.legend svg { width: 0.7rem; }
.legend b { min-width: 3ch; text-align: right; color: white; font-variant-numeric: tabular-nums; }

/* On a phone the readings get rows of their own, so that they don't cover any birds. */
@media (max-width: 640px) {
  .stage { padding: 2.6rem 0 2rem; }
  canvas { aspect-ratio: 1; }
  .weather { inset: 0.6rem 0.9rem auto; display: flex; justify-content: space-between; }
  .clock { font-size: 1.5rem; }
  #keys { bottom: 2.6rem; }
  .legend { inset: auto 0.7rem 0.6rem; display: flex; justify-content: space-between; font-size: 0.7rem; }
  .legend li { gap: 0.2rem; }
}

.scene {
  display: block;
  width: 100%;
  min-height: 0;
  aspect-ratio: 900 / 540;
}

/* A phone has the readout under the picture, and so can do without the sky that it sat in. */
@container (width < 36rem) {
  .scene { aspect-ratio: 700 / 540 }
}

.faded .ship { filter: grayscale(0.85) }
.hook { fill: var(--gravity) }

.wire, .sling {
  fill: none;
  stroke: var(--gravity);
  stroke-width: 1.5;
  vector-effect: non-scaling-stroke;
}

.waterline {
  stroke: light-dark(#12708f90, #9fdcec90);
  stroke-dasharray: 7 5;
  vector-effect: non-scaling-stroke;
}

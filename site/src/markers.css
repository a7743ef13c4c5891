.gravity { color: var(--gravity) }
.buoyancy { color: var(--buoyancy) }
.metacentre { color: var(--metacentre) }
.load-point { color: var(--load) }

circle {
  fill: currentcolor;
  stroke: var(--card);
  stroke-width: 2;
}

text {
  dominant-baseline: central;
  fill: currentcolor;
  font-size: 20px;
  font-weight: 700;
  paint-order: stroke;
  stroke: var(--card);
  stroke-linejoin: round;
  stroke-width: 4;
  text-anchor: middle;
}

.note {
  font-size: 16px;
  text-anchor: end;
}

.arrow {
  fill: none;
  stroke: currentcolor;
  stroke-linecap: round;
  stroke-linejoin: round;
  stroke-width: 3;
}

.plumb {
  stroke: var(--gravity);
  stroke-dasharray: 2 4;
  stroke-width: 1.5;
}

.deck-edge {
  fill: #e5393530;
  stroke: #e53935;
  stroke-width: 3;
}

.legend {
  display: flex;
  flex-wrap: wrap;
  gap: 0.1rem 0.8rem;
  margin: 0;
  padding: 0.35rem 0.75rem;
  font-size: 0.8rem;
  list-style: none;

  li {
    margin: 0;
  }
}

@container (width >= 36rem) {
  .legend {
    position: absolute;
    bottom: 0.6rem;
    left: 0.6rem;
    flex-direction: column;
    padding-inline: 0.6rem;
    border-radius: 8px;
    background: color-mix(in srgb, var(--card) 92%, transparent);
    font-size: clamp(0.65rem, 1.45cqi, 0.85rem);
  }
}

/* The picture is about half its usual size on a phone. */
@container (width < 36rem) {
  text, .note { font-size: 25px }
}

svg { width: 100%; overflow: visible }
text { fill: var(--muted-foreground); font-size: 11px }
.up-tick { text-anchor: end }
.across-tick { text-anchor: middle }
.grid { stroke: var(--border) }
.zero { stroke: var(--muted-foreground) }
.curve { fill: none; stroke: var(--primary-text); stroke-linejoin: round; stroke-width: 2.5 }

.mark { color: var(--poor) }
.mark path { stroke: currentcolor; stroke-dasharray: 5 4 }
.before, .beyond { color: var(--bad) }
.before rect, .beyond rect { fill: currentcolor; opacity: 0.09 }
.yours { color: var(--load) }
.heaviest { color: var(--good) }
.dot circle { fill: currentcolor; stroke: var(--card); stroke-width: 2 }

g text {
  fill: currentcolor;
  font-weight: 700;
  paint-order: stroke;
  stroke: var(--card);
  stroke-width: 3;
}

/* The chart is drawn smaller on a phone. */
@media (width < 36rem) {
  text { font-size: 15px }
}

/* The ship is drawn in metres, but her lines keep their width in pixels. */
rect, path, polyline, polygon {
  stroke-linejoin: round;
  vector-effect: non-scaling-stroke;
}

.hold { fill: light-dark(#f6f1e6, #2b3946) }
.plating { fill: none; stroke: light-dark(#17324a, #a9bccb); stroke-width: 5 }
.rail { stroke: light-dark(#17324a, #a9bccb); stroke-linecap: round; stroke-width: 3 }
.tank { fill: light-dark(#ffffff, #16222c) }
.walls { fill: none; stroke: light-dark(#5b7184, #8397a8); stroke-width: 1.5 }

.liquid {
  fill: #2f86e0;

  &[data-liquid="fresh_water"] { fill: #62b1f6 }
  &[data-liquid="coconut_oil"] { fill: #e2c04a }
  &[data-liquid="diesel"] { fill: #b0527d }
}

/* A crate is in the load's color unless it's a lot that isn't being lifted from. */
.crate { fill: var(--crate, #ee7a45); stroke: #5c3a1a; stroke-width: 1.5 }
.slats { stroke: #5c3a1a50; stroke-width: 1 }
.lot { --crate: light-dark(#e3cba0, #a08a63) }
.lot.chosen { --crate: light-dark(#f3b48b, #c98b62) }

.post { fill: light-dark(#3b556b, #7f95a7) }
.stay { stroke: light-dark(#3b556b, #a9bccb); stroke-width: 1 }
.cab { fill: #f2b21e; stroke: #8f6200; stroke-width: 1.5 }
.glass { fill: light-dark(#d9f1fb, #fff3c4); stroke: #8f6200; stroke-width: 1 }
.jib { fill: none; stroke: #dd9a0b; stroke-width: 1.75 }
.chord { stroke-width: 3 }

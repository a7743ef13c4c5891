.zenith { stop-color: light-dark(#a9d8ee, #0b1a33) }
.haze { stop-color: light-dark(#fdf3dc, #35506e) }
.shallows { stop-color: light-dark(#45bcc6, #14566b) }
.depths { stop-color: light-dark(#12708f, #072436) }
.sun { fill: light-dark(#ffe9a3, #dfe7f0) }
.cloud { fill: light-dark(#ffffffb0, #ffffff12) }
.far-land { fill: light-dark(#a9ccc3, #27435a) }
.land { fill: light-dark(#6fae8a, #1b3d45) }
.beach { fill: light-dark(#f1dca6, #55616a) }
.hut { fill: light-dark(#fbf1dc, #f0c674) }
.thatch { fill: light-dark(#a9743f, #3b3834) }

.palm {
  fill: none;
  stroke: light-dark(#3b7d5c, #132f36);
  stroke-linecap: round;
  stroke-width: 3;
}

.ripples {
  fill: none;
  stroke: light-dark(#ffffffd0, #9fdcec90);
  stroke-width: 2;
  animation: drift 5s linear infinite;
}

@keyframes drift {
  to { transform: translateX(-60px) }
}

@media (prefers-reduced-motion: reduce) {
  .ripples { animation: none }
}

.planks { fill: #237a68 }
.wetted { fill: light-dark(#45bcc690, #14566b90) }
.gunwale { fill: #f2d27a }
.crew { fill: #d8493c }
.face { fill: #8a5a3a }
.hat { fill: #e8c878 }

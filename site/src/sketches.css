svg {
  width: 100%;
  max-width: 24rem;
  margin-inline: auto;
}

text { fill: var(--muted-foreground); font-size: 12px }
text.load { font-weight: 700 }
.load { fill: var(--load) }
.sea { fill: light-dark(#bfe6ea, #14465a) }
.hull { fill: var(--card); stroke: var(--gravity); stroke-width: 2.5 }
.jib { fill: none; stroke: #dd9a0b; stroke-linejoin: round; stroke-width: 4 }
.plumb-line { stroke: var(--gravity) }
.ghost { fill: var(--card); stroke: var(--load); stroke-dasharray: 3 2 }
.walls { fill: none; stroke: var(--gravity); stroke-width: 2.5 }
.liquid { fill: light-dark(#a9d3fa, #27527f) }
.moved { fill: var(--liquid) }
.gap { fill: none; stroke: var(--liquid); stroke-dasharray: 3 2 }
.arrow { fill: none; stroke: var(--liquid); stroke-linecap: round; stroke-width: 2 }

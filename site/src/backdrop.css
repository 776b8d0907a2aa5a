.wall { fill: light-dark(#f1f6f0, #222b31) }
.grout, .joints { fill: none; stroke: light-dark(#dde8de, #2d383f) }
.joints { stroke-dasharray: 1 63 }
.scale { fill: var(--muted-foreground); font-size: 10px; text-anchor: middle; dominant-baseline: central }
.counter { fill: light-dark(#ecd3a6, #4a3a2a) }
.counter-top { fill: light-dark(#c99d5f, #6d5437) }

.frame { fill: light-dark(#ffffff, #39444c) }
.sky { fill: light-dark(#d7ecf6, #182238) }
.sun { fill: light-dark(#fbe9b4, #6d6a52) }
.leaf { fill: light-dark(#d3e8c9, #1e3030) }
.herb { fill: light-dark(#b9d8ab, #35503c) }
.cloth { fill: light-dark(#f4cfc4, #553d3f) }
.timber { fill: light-dark(#e6d2b2, #4d4236) }
.steel { fill: light-dark(#d0dadb, #3b474f) }
.china { fill: light-dark(#c5dcea, #35485a) }
.wire { fill: none; stroke: light-dark(#d0dadb, #3b474f); stroke-width: 3; stroke-linecap: round }
.wire.fine { stroke-width: 1.5 }

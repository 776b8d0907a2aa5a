.plan { display: block; width: 100%; user-select: none }
text { text-anchor: middle; dominant-baseline: central }
path { fill: none; stroke-linecap: round; stroke-linejoin: round }

.lane-name { fill: var(--lane-ink); font: 700 20px var(--font-heading) }
.rail { stroke: var(--rail); stroke-width: 4 }
.mug { fill: var(--card); stroke: var(--lane); stroke-width: 3 }
.mug-handle { stroke: var(--lane); stroke-width: 2.5 }

.branch { stroke: var(--rail); stroke-width: 2.5; stroke-dasharray: 1 6 }
.switch circle { fill: var(--card); stroke: var(--rail); stroke-width: 1.5 }
.switch text { fill: var(--muted-foreground); font-size: 11px; font-weight: 700 }

.branch.crossed { stroke-width: 4; stroke-dasharray: none }
.switch.crossed circle { fill: var(--foreground); stroke: var(--card) }
.switch.crossed text { fill: var(--card) }

.switch circle.handle { fill: transparent; stroke: none; stroke-width: 3; cursor: pointer; outline: none }
.switch circle.handle:hover { stroke: var(--border) }
.switch circle.handle:focus-visible { stroke: var(--foreground) }

.trail > path { stroke: var(--glass); stroke-width: 7 }
.trail.draft > path { stroke-dasharray: 5 11 }
.pins { pointer-events: none }
.turn circle { fill: var(--destructive-fill); stroke: var(--card); stroke-width: 1.5 }
.turn path { stroke: white; stroke-width: 1.7 }

.lid { cursor: pointer; outline: none }
.halo { fill: transparent; stroke-width: 3 }
.lid:hover .halo { stroke: var(--border) }
.lid[aria-pressed="true"] .halo { stroke: var(--foreground) }
.lid:focus-visible .halo { stroke-width: 5 }
.tin { fill: var(--card); stroke: var(--lane); stroke-width: 3; transition: fill 0.15s }
.name { fill: var(--lane-ink); font-size: 10px; font-weight: 700 }
.height { fill: var(--foreground); font-size: 15px; font-weight: 600 }
.height.blank { fill: var(--rail); font-size: 18px }
.fixed .tin { fill: var(--lane) }
.fixed text { fill: white }
.fixed .height { font-size: 23px; font-weight: 800 }
.repeated .tin { fill: var(--destructive-soft); stroke: var(--destructive); stroke-dasharray: 5 4 }
.repeated text { fill: var(--destructive) }

.side-view { display: block; width: 100%; user-select: none }
text { text-anchor: middle; dominant-baseline: central }

.stack-of-cans { cursor: pointer }
.book { fill: light-dark(#8b6f56, #7b6450) }
.pages { fill: light-dark(#fffaf0, #cfc5b3) }
.metal { fill: #c9d0d4; stroke: #7f8a91 }
.paper { fill: var(--lane) }
.shine { fill: white; opacity: 0.28 }
.can text { fill: white; font-size: 13px; font-weight: 700 }
.maybe .metal { fill: color-mix(in srgb, var(--lane) 9%, var(--card)); stroke: var(--lane); stroke-dasharray: 4 3 }
.maybe text { fill: var(--lane-ink); font-weight: 400 }
.name-tag { fill: transparent }
.name { fill: var(--foreground); font-size: 13px; font-weight: 700 }
.chosen .name-tag { fill: var(--lane) }
.chosen .name { fill: white }

.blame rect { fill: none; stroke: var(--destructive); stroke-width: 3 }
.blame .sign { fill: #bf2b2b; stroke: white; stroke-width: 1.2; stroke-linejoin: round }
.blame .bang { stroke: white; stroke-width: 2; stroke-linecap: round }

.energy { pointer-events: none }
.energy rect { fill: #f5b400; opacity: 0.12 }
.energy path { fill: none; stroke: light-dark(#d98e00, #f5c242); stroke-width: 2.5; stroke-dasharray: 7 4 }

.tower rect { fill: #ecc45c; stroke: #a87f22 }
.tower path { stroke: #7a5a12 }

.tube { pointer-events: none }
.tube path { fill: none; stroke-linejoin: round }
.hose { stroke: light-dark(#3d7f96, #8fd0e6); opacity: 0.5 }
.bore { stroke: light-dark(#ffffff, #1e2a31); opacity: 0.7 }

.mug path { fill: #fffdf7; stroke: #56707c; stroke-width: 1.5 }
.mug .handle { fill: none; stroke-width: 3 }
.mug .stripe { stroke: #3f7fb5; stroke-width: 3 }

.ticket text { fill: white; font-size: 12px; font-weight: 700 }
.ticket.tight text { font-size: 10.5px }
.ticket.start rect { fill: #f5c242 }
.ticket.start text { fill: #3d2c00 }
.ticket.cleared rect { fill: #2b7a48 }
.ticket.stopped rect { fill: #bf2b2b }

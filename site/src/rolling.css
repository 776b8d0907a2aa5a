.rolling { pointer-events: none }
.puzzled path { fill: var(--card); stroke: var(--foreground); stroke-width: 1.2 }
.puzzled text { fill: var(--foreground); font-size: 14px; font-weight: 800; text-anchor: middle; dominant-baseline: central }

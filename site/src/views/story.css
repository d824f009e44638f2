.story { width: min(34rem, calc(100vw - 2rem)); max-width: none }
.top { display: flex; align-items: center; justify-content: space-between; gap: 1rem }
h2 { font-size: 1.6rem }
h3 { margin: 0 }
.outings b { white-space: nowrap }

svg { width: 100% }
text { fill: var(--muted-foreground); font-size: 12px }
line { stroke: var(--border) }
line.zero { stroke: var(--input) }
polygon { fill: color-mix(in srgb, var(--reserve) 22%, transparent) }
polyline { fill: none; stroke: var(--reserve); stroke-width: 2; stroke-linejoin: round }
circle { fill: var(--reserve) }

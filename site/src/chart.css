.chart { display: block; width: 100% }
text { fill: var(--muted-foreground); font-size: 10px }
.reading { fill: var(--foreground); font: 700 14px var(--font-heading) }

.band rect { fill: var(--kind) }
.band text { fill: white; font-weight: 700; text-anchor: middle }
.wash { opacity: 0.12 }

.lane path { stroke: var(--rule) }
.lane polyline { fill: none; stroke: var(--primary-text); stroke-width: 1.6; stroke-linejoin: round }
.lane circle { fill: var(--primary-text) }

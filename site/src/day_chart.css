.day-chart { padding-inline: 1.3rem 0.6rem; color: var(--muted-foreground); font-size: 0.75rem }
svg { display: block; width: 100%; overflow: visible }
text { fill: currentColor; font-size: 12px }

.axis { stroke: var(--rule) }
.away { fill: var(--muted-foreground); opacity: 0.22 }
.deadline { stroke: var(--foreground); stroke-width: 1.5; stroke-dasharray: 4 3 }

.bar rect { fill: light-dark(var(--kind), color-mix(in srgb, var(--kind), white 25%)) }
.bar text { fill: var(--foreground) }
.clashing text { fill: var(--destructive); font-weight: 700 }

figcaption { display: flex; flex-wrap: wrap; gap: 0 0.8rem; margin: 0.2rem 0 0; font-size: inherit }
span::before { content: ""; display: inline-block; height: 0.9em; margin-inline-end: 0.35em; vertical-align: -0.1em }
.away-key::before { width: 0.9em; background: currentColor; opacity: 0.3 }
.deadline-key::before { border-inline-start: 1.5px dashed var(--foreground) }

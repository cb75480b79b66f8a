.slice { display: block; width: 100% }
.far-side { filter: brightness(0.82) }
.soft { filter: blur(2.5px) }
text { fill: var(--foreground); font: italic 15px var(--font-heading) }

.callout path { stroke: var(--muted-foreground) }
.callout circle { fill: var(--card); stroke: var(--foreground) }
.hers path { fill: none; stroke: #5f86b0; stroke-width: 1.5; stroke-dasharray: 5 4 }
.hers text { fill: var(--muted-foreground); font-size: 13px }

@media (prefers-reduced-motion: no-preference) {
  .face { animation: turn-to-face 0.6s ease-out }
}

@keyframes turn-to-face {
  from { scale: 0.1 1; opacity: 0 }
}

.scene { display: block; width: 100% }
.dough { stroke: #8a653366; vector-effect: non-scaling-stroke }
.slash, .steam, .spoon, .glass { fill: none; stroke-linecap: round; stroke-linejoin: round }
.slash { stroke: #f1d9a4; stroke-width: 9 }
.steam { stroke: white; stroke-width: 3; opacity: 0.85 }
.spoon { stroke: #a9763f; stroke-width: 6 }
.glass { stroke: #7f9aa3; stroke-width: 1.8 }
.lid { fill: #7b2d1e55; stroke: #6a2a1c; stroke-width: 5; stroke-linecap: round; stroke-linejoin: round }

.playing .spoon { animation: stir 0.22s ease-in-out infinite alternate }
.playing .worked { animation: press 0.2s ease-in-out infinite alternate }

@keyframes stir {
  to { rotate: -44deg }
}

@keyframes press {
  to { scale: 0.84 1.25 }
}

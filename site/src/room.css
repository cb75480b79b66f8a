@media (prefers-reduced-motion: no-preference) {
  .snowfall { animation: fall 9s linear infinite }
}

@keyframes fall {
  to { translate: 0 86px }
}

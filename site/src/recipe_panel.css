.recipe { display: grid; grid-template-columns: minmax(0, 1fr); gap: 0.7rem; scroll-margin-top: 1rem }
header { display: flex; align-items: center }
h2 { margin-inline-end: auto }
.muted { font-size: 0.85rem }

.cards { display: grid; gap: 0.55rem }
.cards > :global(li) { min-width: 0; gap: 0; padding: 0; border: 0; background: none; box-shadow: none }

.spares { display: grid; grid-template-columns: repeat(5, 1fr); gap: 0.4rem }

.spares button {
  padding: 0.5rem 0;
  border: 1px solid var(--border);
  border-top: 3px solid var(--kind);
  border-radius: 5px;
  background: var(--card);
  font: 600 0.95rem var(--font-heading);
  transition: translate 0.15s, rotate 0.15s;
}

.spares button:enabled:hover { translate: 0 -3px; rotate: -2deg }

.totals { display: grid; grid-template-columns: repeat(4, 1fr) 5.2rem; gap: 0.3rem; margin: 0; text-align: center }
.totals div { display: block }
.totals div:last-child { padding-inline-start: 0.4rem; border-inline-start: 1px solid var(--rule) }
dd { margin: 0 }
dt, .share { color: var(--muted-foreground); font-size: 0.72rem }
.grams { font: 600 1.1rem var(--font-heading) }

.go {
  position: sticky;
  bottom: 0;
  display: grid;
  gap: 0.5rem;
  margin-inline: -0.4rem;
  padding: 0.9rem 0.4rem 0.75rem;
  background: linear-gradient(transparent, var(--background) 0.9rem);
}

.go button { min-height: 3rem; font: 600 1.2rem var(--font-heading); box-shadow: 0 4px 14px #4a2c1040 }

.kitchen { overflow: hidden; border: 1px solid var(--border); border-radius: 10px; background: var(--card); box-shadow: var(--paper-shadow) }
h3 { display: flex; flex-wrap: wrap; align-items: baseline; justify-content: space-between; column-gap: 0.5rem; padding: 0.5rem 0.8rem; font-size: 1.25rem }
h3 small { color: var(--muted-foreground); font: 0.8rem var(--font-sans) }

.progress { display: flex; align-items: center; gap: 0.4rem; padding: 0.5rem 0.65rem 0.3rem; font-size: 0.85rem }
.so-far { margin-inline-start: auto; font-variant-numeric: tabular-nums; white-space: nowrap }

.on-the-day { display: grid; gap: 0.5rem; padding: 0.6rem; border-top: 1px solid var(--border) }
.outcome { display: grid; gap: 0.3rem; padding: 0.4rem 0.8rem 0.8rem; border-top: 1px solid var(--border) }
.score { font: 700 1.1rem var(--font-heading); text-align: center }
.weight { color: var(--muted-foreground); font-size: 0.8rem; text-align: center }

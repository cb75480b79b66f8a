.kitchens { display: grid; grid-template-columns: minmax(0, 1fr); gap: 0.7rem; scroll-margin-top: 1rem }
header { display: flex; flex-wrap: wrap; align-items: center; justify-content: space-between; gap: 0.5rem }
.news { color: var(--muted-foreground); font-size: 0.85rem }
.pair { display: grid; grid-template-columns: repeat(2, minmax(0, 1fr)); gap: 1.2rem; margin-bottom: 1.2rem }

.kitchen { overflow: hidden; border: 1px solid var(--border); border-radius: 10px; background: var(--card); box-shadow: var(--paper-shadow) }
h3 { display: flex; flex-wrap: wrap; align-items: baseline; justify-content: space-between; column-gap: 0.5rem; padding: 0.5rem 0.8rem; font-size: 1.25rem }
h3 small { color: var(--muted-foreground); font: 0.8rem var(--font-sans) }

.outcome { display: grid; gap: 0.3rem; padding: 0 0.8rem 0.8rem }
.score { font: 700 1.1rem var(--font-heading); text-align: center }
.weight { color: var(--muted-foreground); font-size: 0.8rem; text-align: center }

@media (max-width: 42rem) {
  .pair { grid-template-columns: minmax(0, 1fr) }
}

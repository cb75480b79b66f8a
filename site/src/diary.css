.diary { display: grid; gap: 0.6rem; margin-bottom: 1.5rem; outline: none; scroll-margin-top: 1rem }
header { display: flex; align-items: center; justify-content: space-between; min-height: 2.2rem }
.days { display: grid; grid-template-columns: repeat(auto-fit, minmax(min(14rem, 100%), 1fr)); gap: 0.8rem }

.day {
  display: flex;
  flex-direction: column;
  gap: 0.6rem;
  padding: 0.7rem 0.8rem;
  border: 1px solid var(--border);
  border-radius: 10px;
  background: var(--card);
  box-shadow: var(--paper-shadow);
}

.chosen { outline: 2px solid var(--primary-text) }
h3 button { width: 100%; font: 700 1.15rem var(--font-heading) }
.chosen h3 button { background: var(--primary); color: var(--primary-foreground) }

dl { display: grid; grid-template-columns: auto 1fr; gap: 0.1rem 0.7rem; margin: 0; font-size: 0.85rem }
dt { color: var(--muted-foreground); font-weight: 400; white-space: nowrap }
dt, dd { margin: 0; font-size: inherit }
.hint { font: italic 1rem/1.3 var(--font-heading) }

footer { display: flex; flex-wrap: wrap; align-items: center; justify-content: space-between; gap: 0.4rem; margin-top: auto }
.tick { display: flex; align-items: center; gap: 0.3rem; color: var(--success); font-size: 0.9rem }
.onward { font: 1.1rem var(--font-heading); text-wrap: balance }
.onward button { font: inherit; text-decoration: underline }
.last-word { padding: 0.6rem 1rem; font: italic 1.2rem/1.4 var(--font-heading); text-align: center; text-wrap: balance }

.step {
  flex: 1;
  min-width: 0;
  display: grid;
  gap: 0.4rem;
  padding: 0.5rem 0.5rem 0.6rem 0.7rem;
  border: 1px solid var(--border);
  border-top: 3px solid var(--kind);
  border-radius: 5px;
  background: var(--card);
  box-shadow: var(--paper-shadow);
  scroll-margin-block: 6rem;
}

.step:focus, .current { outline: 3px solid var(--kind); outline-offset: 1px }

/* A menu never shrinks, since that would cut its words short. Its row wraps instead. */
header, .setting, .ending { display: flex; flex-wrap: wrap; align-items: center; gap: 0.45rem; min-width: 0 }
h3 { margin: 0; font-size: 1.2rem }
select { flex: none; width: auto; min-height: 1.9rem; padding-block: 0; font-size: 0.875rem }
.how { color: var(--muted-foreground); font: italic 1rem var(--font-heading) }
.lid { gap: 0.3rem; white-space: nowrap }
.card-buttons { display: flex; margin-inline-start: auto }

.scales { display: grid; grid-template-columns: repeat(4, minmax(0, 1fr)); gap: 0.4rem; align-items: start }
.scales label { gap: 0.1rem; color: var(--muted-foreground); font-size: 0.75rem }

.ending select { flex-grow: 1 }
.ending .segmented { flex: none }
.ending button { min-height: 1.6rem; gap: 0.25rem; padding: 0 0.5rem; font-size: 0.8rem }

.last-bake { display: flex; flex-wrap: wrap; column-gap: 0.7rem; color: var(--muted-foreground); font-size: 0.75rem }
.last-bake::before { content: "Last bake"; margin-inline-end: auto }
.last-bake:not(:has(span)) { display: none }
.out-of-date b { font-weight: 400 }

.blame { display: flex; flex-wrap: wrap; gap: 0.25rem; margin: 0; padding: 0 }
.blame li { margin: 0 }
.blame:not(:has(li)) { display: none }

/* On a phone, a card's buttons keep their corner, and what doesn't fit beside them goes below. */
@media (max-width: 26.5rem) {
  :is(.kind-mix, .kind-bake) .setting { order: 1; width: 100% }
}

@media (max-width: 22rem) {
  .setting { order: 1; width: 100% }
  .scales { grid-template-columns: repeat(2, minmax(0, 1fr)) }
}

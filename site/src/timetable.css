.timetable { display: grid; grid-template-columns: minmax(0, 1fr); gap: 0.5rem; font-variant-numeric: tabular-nums; print-color-adjust: exact }
.timetable :global(:is(th, td)) { height: auto; padding: 0.2rem 0.4rem; font-size: 0.85rem; text-align: start; white-space: normal }
.timetable :global(tr) { --row-background: var(--card) }
.timetable :global(tr:has(.clash)) { --row-background: var(--destructive-soft) }
.what { display: flex; align-items: center; gap: 0.35rem }
.step-number { width: 1.2rem; height: 1.2rem }
.clash { color: var(--destructive) }
small { display: inline-block; color: var(--muted-foreground); font-size: 0.75rem }

.timekeeping { display: grid; gap: 0.3rem; font-size: 0.85rem }
.trouble { padding: 0.5rem 0.7rem; border-radius: 6px; background: var(--destructive-soft) }
.in-time { padding-inline: 0.4rem; font-weight: 700 }

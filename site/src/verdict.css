.verdict { display: flex; flex-wrap: wrap; gap: 0.9rem 1.2rem }
.tasted { display: block; margin-bottom: 1.2rem }
.aspect { flex: 1 1 7rem }
h3 { width: 100%; font-size: 1.3rem; text-align: center }
.tasted h3 { margin-bottom: 0.6rem }

.tasted .aspect {
  display: grid;
  grid-template-columns: 1fr 0.8fr 1fr;
  gap: 0.6rem 1.2rem;
  padding-block: 0.7rem;
  border-top: 1px solid var(--rule);
}

.memory { text-align: center }
.tasted .memory { grid-area: 1 / 2; align-self: center }
blockquote { padding: 0; border: 0; color: inherit; font: italic 1.08rem/1.3 var(--font-heading) }

h4 {
  margin-bottom: 0.25rem;
  color: var(--primary-text);
  font: 700 0.7rem var(--font-sans);
  letter-spacing: 0.14em;
  text-transform: uppercase;
}

.finding { display: grid; align-content: center; gap: 0.2rem; font-size: 0.85rem; line-height: 1.4 }
.finding small { color: var(--muted-foreground); font-size: 0.7rem }
strong { display: flex; align-items: center; gap: 0.3rem; color: var(--success); font: 700 1.1rem var(--font-heading) }
.faulty strong { color: var(--destructive) }
.cause, .finished-amount { color: var(--muted-foreground) }
.link { font-size: inherit; font-weight: 700; text-decoration: underline }

.stall { padding: 0.5rem 0.7rem; border-radius: 6px; background: var(--destructive-soft); font-size: 0.85rem }

@media (max-width: 42rem) {
  .tasted .aspect { grid-template-columns: 1fr 1fr }
  .tasted .memory { grid-area: 1 / 1 / 2 / 3 }
  .finding { align-content: start }
}

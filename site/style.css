@import "stet/look";

@palette { color: #9a4a1f; gray: warm }

:root {
  --font-heading: "Iowan Old Style", "Palatino Linotype", Palatino, Georgia, "Liberation Serif", serif;
  --font-hand: "Bradley Hand", "Segoe Print", "Chalkboard SE", var(--font-heading);
  --background: light-dark(#f8f1e3, #1d1814);
  --card: light-dark(#fffdf8, #27211b);
  --rule: light-dark(#dccdb2, #463b30);
  --paper-shadow: 0 1px 2px #4a2c1014, 0 3px 8px #4a2c100d;
}

/* Each kind of card keeps its color wherever it's mentioned. */
.kind-mix { --kind: #8d6a12 }
.kind-fold { --kind: #52753a }
.kind-rest { --kind: #44709a }
.kind-shape { --kind: #87578c }
.kind-bake { --kind: #b5482a }

.step-number {
  flex: none;
  display: inline-grid;
  place-items: center;
  width: 1.4rem;
  height: 1.4rem;
  border-radius: 50%;
  background: var(--kind);
  color: white;
  font: 700 0.75rem var(--font-sans);
}

/* The Bake button and its warning stick to the foot of the window, so the focus stays above them. */
html { scroll-padding-bottom: 5.5rem }
html:has(.go .alert) { scroll-padding-bottom: 12rem }

main { max-width: 88rem; margin-inline: auto; padding: 1.5rem clamp(0.75rem, 3vw, 2.5rem) 4rem }
h1 { font-size: clamp(2.2rem, 4vw, 3.1rem); font-weight: 500; font-style: italic; line-height: 1.1 }
h2 { font-size: 1.5rem }
h1, h2, h3, h4 { font-family: var(--font-heading) }
h1, h2, h3, h4, p, figure, blockquote { margin: 0 }

.opening, .workbench { display: grid; grid-template-columns: 25rem minmax(0, 1fr); gap: 1.5rem 2.5rem }
.opening { align-items: center; margin-bottom: 1.75rem }
.workbench { align-items: start }
.story { display: grid; gap: 0.7rem; font: 1.15rem/1.4 var(--font-heading) }

@media (max-width: 66rem) {
  .opening, .workbench { grid-template-columns: minmax(0, 1fr) }
}

/* While the clean card is open, it's all that is printed. */
@media print {
  main:has(.fair-copy) :not(.fair-copy, .fair-copy *, :has(.fair-copy)) { display: none }
  main:has(.fair-copy) :has(.fair-copy) { display: contents }
}

figure { width: min(100%, 36rem); justify-self: center }

.paper {
  --line: 2.1rem;
  position: relative;
  overflow: hidden;
  padding: 0.7rem clamp(0.6rem, 3vw, 1.5rem) 1rem;
  border-radius: 4px 7px 14px 3px;
  background:
    radial-gradient(ellipse 30% 60% at 2% 100%, #b9853b38, transparent),
    radial-gradient(ellipse 22% 40% at 58% 0, #b9853b2a, transparent),
    #fbf0d4;
  box-shadow: inset 0 0 2rem #b9853b30, 0 6px 16px #4a2c102e;
  color: #27386b;
  rotate: -0.7deg;
}

h2 { border-bottom: 1.5px solid #cf6f62aa; font: italic 1.6rem/1.6 var(--font-hand) }
ol { margin: 0; padding: 0; list-style: none }

li {
  display: grid;
  grid-template-columns: 1.2rem minmax(0, 1fr);
  column-gap: 0.6rem;
  margin: 0;
  background: linear-gradient(transparent calc(var(--line) - 1px), #7fa3c466 0) 0 0 / 100% var(--line);
  font: italic clamp(1rem, 4vw, 1.15rem)/var(--line) var(--font-hand);
}

/* The numbers are printed on the card, like its rules, so they can't be taken for her quantities. */
.margin { border-inline-end: 1.5px solid #cf6f62aa; color: #a8453a; font: 0.75rem/var(--line) var(--font-sans) }

.stain { display: inline-block; width: 4.3rem; height: 1.8rem; min-height: 0; padding: 0; vertical-align: middle; cursor: help; transition: scale 0.15s }
.stain:hover, .stain[aria-expanded="true"] { background: none; scale: 1.12 }
.stain svg { display: block; width: 100%; height: 100%; scale: 1.08 }
.flipped { rotate: 176deg }
.blot { fill: #b57a3070; stroke: #8d5a1f70 }
.run-ink { fill: none; stroke: #27386b; stroke-width: 2; filter: blur(2.4px) }
.jogged { color: var(--foreground); font: italic 1.1rem/1.35 var(--font-heading) }

.rings { position: absolute; top: -2.2rem; right: -1.5rem; width: 11rem; fill: none; stroke: #9a6224; opacity: 0.22; pointer-events: none }
figcaption { margin-top: 0.6rem; color: var(--muted-foreground); font-size: 0.85rem; text-align: end }

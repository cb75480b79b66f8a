.found {
  display: grid;
  justify-items: center;
  gap: 0.5rem;
  margin-bottom: 1rem;
  padding: 1.1rem 1.5rem;
  border: 1px solid #d9a85a;
  border-radius: 10px;
  background: light-dark(#fce9be, #3d2c16);
  text-align: center;
  animation: dawn 1.5s;
}

.found > p { font: 1.1rem var(--font-heading); text-wrap: balance }
.found > .said { font-size: 1.8rem; font-style: italic }

@keyframes dawn {
  from { opacity: 0 }
}

.fair-copy { width: min(40rem, 94vw); max-width: none; background: #fffdf6; color: #27386b; text-align: start }
h2 { border-bottom: 1.5px solid #cf6f62aa; font: italic 1.9rem/1.6 var(--font-hand) }
.needs, li, .signed { color: inherit; font: italic 1.15rem/1.5 var(--font-hand) }
.needs { font-weight: 700 }
li { margin: 0; padding-block: 0.2rem; border-bottom: 1px solid #7fa3c466 }
.signed { text-align: end }

.occasion, h4 { font: italic 700 1.25rem var(--font-hand) }
.occasion { outline: none }
h4 { margin-bottom: 0.3rem }
.timetables { display: grid; grid-template-columns: repeat(auto-fit, minmax(min(16rem, 100%), 1fr)); gap: 1rem }
.timetables > div { break-inside: avoid }

@media print {
  footer { display: none }
  .fair-copy:has(.timetables) :is(li, .signed) { padding-block: 0.1rem; font-size: 1rem; line-height: 1.3 }
}

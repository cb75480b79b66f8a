.kitchens { display: grid; grid-template-columns: minmax(0, 1fr); gap: 0.6rem; scroll-margin-top: 1rem }
header, .under-title { display: flex; flex-wrap: wrap; align-items: center; justify-content: space-between; gap: 0.5rem }
/* Choosing a day brings its title into view, with the top of its kitchens. */
h2 { scroll-margin-bottom: 40vh }
.panel { margin: 0; padding: 0 }
.under-title { min-height: 2.2rem; margin-bottom: 0.5rem }
.news { flex: 1 1 20rem; font: italic 1.1rem var(--font-heading) }
.rewind { display: flex; align-items: center; gap: 0.6rem; color: var(--muted-foreground); font-size: 0.8rem; white-space: nowrap }
.rewind input { width: 13rem }
.pair { display: grid; grid-template-columns: repeat(2, minmax(0, 1fr)); gap: 1.2rem; margin-bottom: 1.2rem }

@media (max-width: 42rem) {
  .pair { grid-template-columns: minmax(0, 1fr) }
}

.planning { display: grid; grid-template-columns: minmax(0, 1fr); gap: 1rem; align-items: start; margin-bottom: 1rem }
.results { --gap: .75rem }
.results > header { display: flex; flex-wrap: wrap; align-items: start; gap: .5rem; padding-top: 1rem; border-top: 1px solid var(--border) }
hgroup { flex: 1 1 18rem }
.overlap-note { min-height: 2lh }
.overlap-note span { display: block }

@media screen and (width >= 74rem) {
  .planning { grid-template-columns: minmax(28rem, 5fr) minmax(0, 8fr) }

  /* The money and the chart stay in view while the measures scroll. */
  .top { position: sticky; top: 0; z-index: 2; grid-column: 1 / -1; margin-block: -.5rem; padding-block: .5rem; background: var(--page) }
  .results { position: sticky; top: 7.15rem }
  .planning :global(.measures :is(input, button)) { scroll-margin-top: 8rem }
}

.measure { flex: 1; min-width: 0; padding: .2rem .4rem .4rem }
.line { display: flex; align-items: center; gap: .5rem; min-height: 1.8rem }
h4 { margin: 0; font-size: .92rem; overflow-wrap: anywhere }
.buys { color: var(--muted-foreground); font-size: .8rem; white-space: nowrap }
.cut { margin-inline-start: auto; white-space: nowrap }
.cut.muted { font-weight: 400 }
.sum { width: 6.2rem; height: 1.8rem; min-height: 0; padding: 0 .5rem; text-align: end }

/* A message about the sum gets a line to itself. */
form { display: contents }
.line + .line { flex-wrap: wrap; row-gap: 0 }
form :global(:is(.field-error, .form-error)) { order: 1; grid-column: 1 / -1; width: 100%; margin: 0; text-align: end }

/* The line keeps its height when it's empty, so that sliders don't jump during a drag. */
.notes { display: flex; flex-wrap: wrap; gap: 0 .75rem; min-height: 1lh; margin: .15rem 0 0; color: var(--muted-foreground); font-size: .76rem }
.notes .warning { font-weight: 600 }
.buys + button { color: var(--muted-foreground) }
.buys + button :global(svg) { width: .85rem; height: .85rem }

/* On a phone, the slider gets a line to itself, and the sum moves down beside the notes. */
@media (width < 30rem) {
  .measure { display: grid; grid-template-columns: minmax(0, 1fr) auto; align-items: center; column-gap: .5rem }
  .line, .measure :global(.slider) { grid-column: 1 / -1 }
  .line + .line { display: contents }
  .sum { order: 1 }
  .notes { align-content: center; min-height: 2lh }
}

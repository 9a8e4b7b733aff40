.measure { flex: 1; min-width: 0; padding: .2rem .4rem .4rem }
.line { display: flex; align-items: center; gap: .5rem; min-height: 1.8rem }
h4 { margin: 0; font-size: .92rem; overflow-wrap: anywhere }
.buys { color: var(--muted-foreground); font-size: .8rem; white-space: nowrap }
.cut { margin-inline-start: auto; white-space: nowrap }
.cut.muted { font-weight: 400 }
.line :global(.sum) { width: 6.2rem; height: 1.8rem; min-height: 0; padding: 0 .5rem; text-align: end }

/* A message about the sum covers the notes. It may appear as the focus leaves, so if it took any room,
   it would move a button from under the press. */
.line :global(form) { display: contents }
.line + .line { position: relative }
.line :global(:is(.field-error, .form-error)) { position: absolute; inset: 100% 0 auto; display: grid; align-content: center; min-height: 1.4rem; margin: 0; padding: 0; background: var(--card); font-size: .72rem; line-height: 1.1; text-align: end; pointer-events: none }

/* The line keeps its height when it's empty, so that sliders don't jump during a drag. */
.notes { display: flex; flex-wrap: wrap; gap: 0 .75rem; min-height: 1lh; margin: .15rem 0 0; color: var(--muted-foreground); font-size: .76rem }
.notes .warning { font-weight: 600 }
.buys + button { color: var(--muted-foreground) }
.buys + button :global(svg) { width: .85rem; height: .85rem }

/* On a phone, the slider gets a line to itself, and the sum moves down beside the notes. */
@media (width < 30rem) {
  .measure { position: relative; display: grid; grid-template-columns: minmax(0, 1fr) auto; align-items: center; column-gap: .5rem }
  .line, .measure :global(.slider) { grid-column: 1 / -1 }
  .line + .line { display: contents }
  .line :global(.sum) { order: 1 }
  .line :global(:is(.field-error, .form-error)) { grid-area: 3 / 1 / 4 / 2; inset: 0 }
  .notes { align-content: center; min-height: 2lh }
}

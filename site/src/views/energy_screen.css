.energy { display: grid; grid-template-columns: minmax(0, 52rem); justify-content: center; gap: 1rem; align-items: start }
.energy :global(td) { padding-block: .4rem }
.energy :global(td form) { gap: 0; white-space: normal }
.energy :global(td form > .field-error) { margin-top: .5rem }

@media (width >= 89rem) {
  .energy { grid-template-columns: repeat(2, minmax(0, 1fr)) }
}

/* A card's cells share one line, which would leave a field too narrow to read. */
@media (width < 42rem) {
  .energy :global(td) { padding-block: .15rem }
  .energy :global(td:has(.entry)) { order: 9; grid-column: 1 / -1; flex-basis: 100% }
}

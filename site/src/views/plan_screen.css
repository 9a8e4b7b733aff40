.planning { display: grid; grid-template-columns: minmax(0, 1fr); gap: 1rem; align-items: start }

@media screen and (width >= 70rem) {
  .planning { grid-template-columns: minmax(27rem, 5fr) minmax(0, 9fr) }
  .results { position: sticky; top: 1rem }
}

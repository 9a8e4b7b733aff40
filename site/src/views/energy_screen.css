.energy { display: grid; grid-template-columns: repeat(auto-fit, minmax(min(43rem, 100%), 1fr)); gap: 1rem; align-items: start }
.energy :global(td) { padding-block: .4rem }
.energy :global(td form) { gap: .2rem; white-space: normal }

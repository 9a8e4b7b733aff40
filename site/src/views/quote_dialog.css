.quote :global(.entries) { display: grid; grid-template-columns: repeat(auto-fit, minmax(8.5rem, 1fr)); gap: .75rem }
.remove { margin-inline-end: auto }
.roomy { width: 36rem; max-width: calc(100vw - 1.5rem) }

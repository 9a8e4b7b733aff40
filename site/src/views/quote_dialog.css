/* A field goes on the next row unless it has room for seven digits, a point and its unit. */
.quote :global(.entries) { display: flex; flex-wrap: wrap; gap: .75rem }
.quote :global(.entries .entry) { flex: 1; min-width: min-content }
.quote :global(.entries label) { grid-template-columns: minmax(min-content, 1fr) }
.quote :global(.entries .input) { flex-wrap: nowrap }
.quote :global(.entries input) { box-sizing: content-box; width: 0; min-width: 8ch }

.remove { margin-inline-end: auto }
.roomy { width: 36rem; max-width: calc(100vw - 1.5rem) }

.headline > div { padding-top: 0; border-top: 0 }
.short { color: var(--goal) }
.met { color: var(--success) }

.ticker { position: sticky; bottom: .5rem; z-index: 2; display: flex; justify-content: space-between; gap: .5rem; margin: .5rem 0 0; padding: .6rem .9rem; box-shadow: 0 2px 12px #0003; font-size: .85rem; font-weight: 600 }

@media print, (width >= 74rem) {
  .ticker { display: none }
}

@media (width < 42rem) {
  .headline { display: grid; grid-template-columns: 1fr; gap: .6rem }
  .headline > div { display: grid; grid-template-columns: 1fr auto; align-items: center; gap: 0 .5rem }
  .headline dt + dd { grid-area: 1 / 2 / 3; font-size: 1.25rem }
}

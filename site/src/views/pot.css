.pot { display: grid; grid-template-columns: 6.5rem 11rem 1fr; align-items: start; gap: .75rem 1.25rem; padding-block: .8rem }
input { font-weight: 600 }
.spending { display: grid; gap: .3rem }
.spending p { display: flex; justify-content: space-between; gap: 1rem; margin: 0 }
.legend { justify-content: end }
i.leftover { background: var(--leftover) }

@media (width < 52rem) {
  .pot { grid-template-columns: 2fr 3fr }
  .spending { grid-column: 1 / -1 }
}

.new-use { display: grid; grid-template-columns: repeat(3, minmax(0, 1fr)) auto; align-items: start; gap: .75rem; max-width: none; padding: .75rem; border-radius: var(--radius); background: var(--muted) }
.new-use button { margin-top: 1.65rem }
.total { margin: 0 }

@media (width < 42rem) {
  .new-use { grid-template-columns: 1fr }
  .new-use button { margin-top: 0 }
}

.short { color: var(--goal) }
.met { color: var(--success) }

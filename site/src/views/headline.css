.headline > div { padding-top: 0; border-top: 0 }
.short { color: var(--goal) }
.met { color: var(--success) }

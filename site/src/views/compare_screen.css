header { display: flex; flex-wrap: wrap; align-items: start; justify-content: space-between; gap: .75rem }
.title { display: grid; min-width: 11rem; padding-block: .4rem; overflow-wrap: anywhere }
.title small:not(.warning) { color: var(--muted-foreground); font-weight: 400 }
.unsaved { color: var(--primary-text) }
.gap { color: var(--goal) }
.gap.met { color: var(--success) }
.actions { display: flex; justify-content: end; gap: .25rem }

.cut { --fill: var(--chart-1); --mark: var(--goal) }
.cost { --fill: var(--input); --mark: var(--foreground) }
.figure { display: grid; grid-template-columns: minmax(5rem, 1fr) minmax(4.5rem, auto); align-items: center; gap: .5rem; width: 100% }
.gauge { position: relative; height: .75rem; border-radius: 3px; background: var(--secondary) }
.fill { display: block; height: 100%; border-radius: 3px; background: var(--fill) }
.mark { width: 2px; height: 1.25rem; background: var(--mark) }
.gauge .mark { position: absolute; top: -.25rem }

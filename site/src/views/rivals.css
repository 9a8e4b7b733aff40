.rivals { order: 2; grid-column: 1 / -1; color: var(--muted-foreground); font-size: .76rem }
.rivals > ul { margin: 0; padding: 0; list-style: none }
.rivals > ul > li { display: block; margin: .35rem 0 0; border: 0 }
.rival { padding: .3rem .4rem .35rem .55rem; border-radius: 8px; background: color-mix(in srgb, var(--stage) 7%, var(--card)) }
.heading { display: flex; align-items: center; gap: .4rem }
h5 { margin: 0; color: var(--foreground); font-size: .85rem; overflow-wrap: anywhere }
.ghost { color: inherit }
.ghost :global(svg) { width: .85rem; height: .85rem }
.add { height: 1.5rem; min-height: 0; margin-inline-start: -.3rem; padding: 0 .3rem; font-size: inherit }
.choose { flex: none; margin-inline-start: auto; border: 1px solid var(--border); background: var(--card) }
p { margin: 0 }
dl { display: grid; grid-template-columns: repeat(3, minmax(0, 1fr)); gap: .3rem; margin: .15rem 0 0 }
dt { font-size: inherit; font-weight: 400 }
dd { margin: 0; color: var(--foreground); font-weight: 600; overflow-wrap: anywhere }

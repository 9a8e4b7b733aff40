.measures { padding: .4rem }
.stage > header { display: flex; align-items: center; justify-content: space-between; min-height: 2.2rem; padding: 0 .2rem 0 .5rem; border-radius: 8px; background: color-mix(in srgb, var(--stage) 12%, var(--card)) }
h3 { display: flex; align-items: center; gap: .55rem; margin: 0; font-size: .92rem }
.order { display: grid; place-items: center; width: 1.3rem; height: 1.3rem; border: 2px solid var(--stage); border-radius: 50%; background: var(--card); font-size: .75rem }
.hint { margin: .75rem .5rem; color: var(--muted-foreground); font-size: .85rem }
.stage :global(ul) { gap: 0; margin-bottom: .2rem }
.stage :global(li) { gap: 0; padding: 0; border: 0; border-radius: 0 }
.stage :global(li + li) { border-top: 1px solid var(--secondary) }

/* The handle moves the whole job, so it stays beside the slider, and not beside a rival. */
.stage :global(li > button) { align-self: start; margin-top: 2rem }

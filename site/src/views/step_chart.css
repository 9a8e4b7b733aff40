/* Each column gives the ends of its bar as --low and --high, and the top of its overlap as --peak. */
.chart { overflow-x: auto }
.drawing { --plot-height: clamp(15rem, 100vh - 33rem, 26rem); position: relative; min-width: min-content; padding: 1.6rem 0 0 2rem }
ol { display: grid; grid-auto-flow: column; grid-auto-columns: minmax(4rem, 1fr); margin: 0; padding: 0; list-style: none }
ol > li { --end: var(--low); display: flex; flex-direction: column; margin: 0 }
ol > .rises { --end: var(--high); --stage: var(--destructive) }
ol > .total { --end: var(--high); --stage: var(--emitted) }
.idle { color: var(--muted-foreground) }
.idle b { font-weight: 400 }

.name { order: 1; padding: .5rem .3rem 0; font-size: .78rem; line-height: 1.25; text-align: center; overflow-wrap: anywhere }
.plot { position: relative; height: var(--plot-height) }
.plot > *, .plot::before, .plot::after { position: absolute; transition: inset .15s ease-out }
.bar { inset: calc(100% - var(--high)) 14% var(--low); border-radius: 3px; background: var(--stage) }
.plot .overlap { inset: calc(100% - var(--peak)) 14% var(--high) }
.overlap { background: repeating-linear-gradient(135deg, var(--stage, var(--emitted)) 0 1px, transparent 1px 4px) }
b { inset: auto 0 var(--peak); z-index: 1; width: fit-content; margin: 0 auto 3px; padding: 0 2px; background: var(--card); font-size: .8rem; line-height: 1.3; white-space: nowrap }

/* These are the tread that leads to the next bar, and this column's stretch of the target line. */
li:not(:last-child) > .plot::before { content: ""; inset: auto -14% var(--end) 14%; border-top: 1px solid var(--input) }
.plot::after { content: ""; inset: auto 0 var(--target); border-top: 2px dotted var(--goal) }
.target-key .swatch { width: 1.2rem; height: 0; border-radius: 0; border-top: 2px dotted var(--goal); background: none }

.axis { position: absolute; inset: 1.6rem 0 auto; height: var(--plot-height) }
.axis span { position: absolute; inset-inline: 0; border-bottom: 1px solid var(--secondary); color: var(--muted-foreground); font-size: .72rem }

/* Where there's no room for columns, the stairs run down the page. */
@media (width < 42rem) {
  .drawing { --plot-height: 2.3rem; min-width: 0; padding: 0 4.2rem 0 0 }
  .axis { display: none }
  ol { display: block }
  ol > li { flex-direction: row; align-items: center }
  .name { order: 0; width: 6rem; padding: 0 .5rem 0 0; text-align: start }
  .plot { flex: 1; align-self: stretch; height: auto; min-height: var(--plot-height) }
  .bar { inset: 18% calc(100% - var(--high)) 18% var(--low) }
  .plot .overlap { inset: 18% calc(100% - var(--peak)) 18% var(--high) }
  b { inset: 50% auto auto var(--peak); margin: 0 3px; translate: 0 -50% }
  li:not(:last-child) > .plot::before { inset: 18% auto -18% var(--end); border-top: 0; border-left: 1px solid var(--input) }
  .plot::after { inset: 0 auto 0 var(--target); border-top: 0; border-left: 2px dotted var(--goal) }
}

@media (prefers-reduced-motion) {
  .plot > *, .plot::before, .plot::after { transition: none }
}

/* Each stair gives the ends of its bar as --low and --high, and the end of its overlap as --peak.
   A plot's ::before is the tread that leads to the next bar, and its ::after is the target line. */
.drawing { position: relative }
ol { margin: 0; padding: 0; list-style: none }
ol > li { --end: var(--low); display: flex; margin: 0 }
ol > .rises { --end: var(--high); --stage: var(--destructive) }
ol > .total { --end: var(--high); --stage: var(--emitted) }
.idle { color: var(--muted-foreground) }
.idle b { font-weight: 400 }

.name { font-size: .78rem; line-height: 1.25; overflow-wrap: anywhere }
.plot { position: relative }
.plot > *, .plot::before, .plot::after { position: absolute; border-width: 0 }
li:not(:last-child) > .plot::before { content: ""; border-style: solid; border-color: var(--input) }
.plot::after { content: ""; border-style: dotted; border-color: var(--goal) }
.bar { border-radius: 3px; background: var(--stage) }
.overlap { background: repeating-linear-gradient(135deg, var(--stage, var(--emitted)) 0 1px, transparent 1px 4px) }
b { z-index: 1; width: fit-content; padding: 0 2px; background: var(--card); font-size: .8rem; line-height: 1.3; white-space: nowrap }
.target-key .swatch { width: 1.2rem; height: 0; border-radius: 0; border-top: 2px dotted var(--goal); background: none }

/* On a phone, or with many measures, the stairs run down the page. */
.drawing { padding-right: 5rem }
.axis { display: none }
.name { align-self: center; width: 34%; padding-right: .5rem }
.plot { flex: 1; min-height: 2rem }
.bar { inset: 18% calc(100% - var(--high)) 18% var(--low) }
.plot .overlap { inset: 18% calc(100% - var(--peak)) 18% var(--high) }
b { inset: 50% auto auto var(--peak); margin: 0 3px; translate: 0 -50% }
.plot::before { inset: 18% auto -18% var(--end); border-width: 0 0 0 1px }
.plot::after { inset: 0 auto 0 var(--target); border-width: 0 0 0 2px }

/* Otherwise they run across it. */
@media (width >= 46rem) {
  .across { --plot-height: clamp(15rem, 100vh - 33rem, 26rem); padding: 1.6rem 0 0 2rem }
  .across ol { display: grid; grid-auto-flow: column; grid-auto-columns: minmax(0, 1fr) }
  .across li { flex-direction: column }
  .across .name { order: 1; width: auto; padding: .5rem .2rem 0; text-align: center }
  .across .plot { flex: none; height: var(--plot-height) }
  .across .bar { inset: calc(100% - var(--high)) 14% var(--low) }
  .across .overlap { inset: calc(100% - var(--peak)) 14% var(--high) }
  .across b { inset: auto auto var(--peak) 50%; margin: 0 0 3px; translate: -50% 0 }
  .across .plot::before { inset: auto -14% var(--end) 14%; border-width: 1px 0 0 }
  .across .plot::after { inset: auto 0 var(--target); border-width: 2px 0 0 }
  .across .axis { position: absolute; inset: 1.6rem 0 auto; display: block; height: var(--plot-height) }
  .axis span { position: absolute; inset-inline: 0; border-bottom: 1px solid var(--secondary); color: var(--muted-foreground); font-size: .72rem }
}

@media (prefers-reduced-motion: no-preference) {
  .plot > *, .plot::before, .plot::after { transition: inset .15s ease-out }
}

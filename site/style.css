@import "stet/look";

@palette { color: #0d7561 }

:root {
  --radius: 10px;
  --page: light-dark(#f2f4ef, #0e1311);
  --emitted: light-dark(#47565c, #8d9ba1);
  --goal: light-dark(#b5305b, #ff8fb0);
  --leftover: repeating-linear-gradient(135deg, var(--warning) 0 1.5px, var(--warning-soft) 1.5px 4px);
  font-variant-numeric: tabular-nums;
  print-color-adjust: exact;
}

/* Each stage has one color wherever it appears. */
.stage-use_less { --stage: light-dark(#14917a, #3fc7a8) }
.stage-switch_fuel { --stage: light-dark(#4a6bd6, #87a2f7) }
.stage-clean_supply { --stage: light-dark(#cc8400, #f2b93b) }

html, body { background: var(--page) }

/* The focus keeps clear of the ticker, which stays in view on the Plan screen. */
html { scroll-padding-bottom: 4rem }

h2 { font-size: 1.05rem }
hgroup p { margin-top: .15rem; color: var(--muted-foreground); font-size: .875rem }

.app { max-width: 90rem; margin: 0 auto; padding: 0 clamp(.6rem, 2vw, 1.5rem) 2rem }
.masthead [role=tablist] { margin: 0; border: 0; box-shadow: none }
.masthead [role=tab] { font-size: 1rem; font-weight: 600 }
[role=tabpanel] { margin: 0; padding: 0 }
.card { min-width: 0 }
main > .alert { margin-bottom: 1rem }

.masthead { display: flex; flex-wrap: wrap; align-items: center; gap: .5rem 2rem; padding: .9rem 0 }
.masthead .example { margin: 0 .75rem 0 0; color: var(--muted-foreground); font-size: .875rem }
.masthead .tools { display: flex; align-items: center; margin-inline-start: auto }
.masthead .history { display: flex }
.masthead h1 { display: flex; align-items: center; gap: .6rem; font-size: 1.2rem }
.masthead h1 svg { box-sizing: content-box; padding: .4rem; border-radius: 8px; background: var(--primary); color: var(--primary-foreground) }

@media (width < 42rem) {
  .masthead { justify-content: end; gap: 0; padding-block: .6rem }
  .masthead h1 { width: 100% }
  .masthead .tools { display: contents }
  .masthead [role=tablist] { margin-inline-end: auto }
  .masthead .example { order: 1; width: 100%; margin-top: .6rem }
}

.legend { display: flex; flex-wrap: wrap; gap: .25rem 1rem; margin: 0; padding: 0; color: var(--muted-foreground); font-size: .78rem; list-style: none }
.legend li { display: flex; align-items: center; gap: .35rem; margin: 0 }
:where(.swatch) { display: inline-block; width: .7rem; height: .7rem; border-radius: 2px; background: var(--stage, var(--accent)) }

/* A bar that's divided into parts. */
.shares { display: flex; height: 1rem; overflow: hidden; border-radius: 5px; background: var(--accent) }
:where(.shares i) { background: var(--stage); box-shadow: inset -2px 0 var(--card) }

.unit { color: var(--muted-foreground); font-size: .85rem; white-space: nowrap }
.entry { min-width: 0 }
.entry .field-error { display: block; margin: .25rem 0 0 }
.input:has([aria-invalid=true]) { border-color: var(--destructive) }

/* A message may appear as a press takes the focus. It gets no room until the press is over, or it would
   move the button from under it. */
.field-error { animation: await-release 1ms step-end }
:root:active .field-error { animation-play-state: paused }
@keyframes await-release { from { height: 0; margin: 0; overflow: hidden } }

@import "stet/look";

/* Ink blue, as for a signature. Green and red are saved for promises that are kept and missed. */
@palette { color: #3446a8; gray: warm }

:root { --radius: 10px }

h1, .brand { font-family: "Iowan Old Style", Charter, Georgia, "Liberation Serif", serif }
h1 { font-size: 2rem; line-height: 1.15 }

/* The bar on top. A lead's links leave no room for the rest on a tablet. */
.brand { font-size: 1.25rem }
.account-link { flex-wrap: nowrap; color: inherit; text-decoration: none; --gap: .5rem }
.account-name { max-width: 11rem; overflow: hidden; text-overflow: ellipsis; white-space: nowrap }
@media (width < 74rem) { .account-name { display: none } }
@media (48rem <= width < 62rem) { .shell > header nav svg { display: none } }

/* Pieces that several screens use */
.stack > header { margin-bottom: 0 }
.stats { margin-bottom: 1.75rem }
.columns { align-items: start }
.one-line { align-items: start; width: 100%; max-width: none }
.one-line > div:first-child { flex: 1 }
.one-line input { width: 100% }
.buttons { display: flex; align-items: center; justify-content: end; gap: .25rem }
.person { flex-wrap: nowrap; --gap: .5rem }
.waiting { flex-wrap: wrap; row-gap: .25rem }
.back { --gap: .35rem; text-decoration: none }
.short-form { max-width: 34rem }

/* Booking days away */
.booking-form { display: flex; flex-flow: row wrap; align-items: end; gap: .75rem; max-width: none }
.booking-form > * { flex: 1 1 10rem; min-width: 0; margin: 0 }
.booking-form > .buttons { flex: none; gap: .5rem }
.booking-form:has(.field-error) { align-items: start }
.booking-form:has(.field-error) > .buttons { margin-top: 1.625rem }
.booking-form > :not(label, .buttons, :has(input)) { flex-basis: 100% }

/* Signing in */
.lobby { max-width: 26rem; margin-inline: auto; padding: 10vh 1rem 2rem }
.pitch { display: grid; justify-items: center; gap: .5rem; text-align: center }
.pitch svg { width: 3rem; height: 3rem; color: var(--primary-text) }
.sign-in { width: 100%; max-width: 24rem; margin-inline: auto }
.signed-out { visibility: hidden }
.sign-in-again { width: 26rem; border: 0; background: none; box-shadow: none }
.sign-in-again[open] { display: grid; gap: 1rem }
.sign-in-again > .row { order: -1 }
.sign-in-again::backdrop { background: var(--background) }
fieldset[name=code] { display: contents }

/* The color of each outcome, for whatever shows one. */
.open { --tone: var(--chart-1) }
.kept { --tone: light-dark(#2a8c68, #4fc297) }
.slipping { --tone: var(--warning-mark) }
.missed { --tone: light-dark(#d4583f, #f08a73) }

/* The week's header */
.stages { display: flex; gap: .5rem; margin: 0; padding: .35rem 0; list-style: none }
.stages li { display: flex; align-items: center; gap: .35rem; margin: 0; color: var(--muted-foreground); font-size: .8125rem }
.stages li + li::before { content: ""; width: 1.25rem; margin-inline-end: .15rem; border-top: 1px solid var(--input) }
.stages [aria-current] { color: var(--primary-text); font-weight: 700 }
.week-controls { align-items: start; column-gap: 1.5rem }
.lead-action { display: grid; gap: .25rem }
.how-it-works { display: grid; grid-template-columns: repeat(auto-fit, minmax(15rem, 1fr)); gap: 1rem; padding: 0; list-style: none }
.how-it-works li { display: grid; align-content: start; gap: .5rem; margin: 0 }

/* The viewer's own promises, with their limit beside them */
.desk { display: grid; grid-template-columns: minmax(0, 1fr); gap: 1rem }
@media (min-width: 56rem) {
  .desk { grid-template-columns: minmax(0, 1fr) calc((100% - 2rem) / 3) }
}
.desk > * { max-width: none }
.desk .card { align-content: start }
.limit-card { display: flex; flex-direction: column; gap: .75rem; background: var(--selected); border-color: transparent }
.limit-card > * { margin: 0 }
.limit { font-size: 2.25rem; font-weight: 650; line-height: 1; color: var(--primary-text) }
.workings { display: flex; flex: 1; gap: .5rem; min-height: 4.5rem; max-height: 9rem; padding: 1.5rem 0 0; list-style: none }
.workings li { position: relative; flex: 1; margin: 0 }
.workings span { position: absolute; inset: auto 0 0; min-height: 2px; border-radius: 6px 6px 0 0; background: color-mix(in srgb, var(--chart-1) 25%, transparent) }
.workings .middle span { background: var(--chart-1) }
.workings b { position: absolute; inset: auto 0 100%; text-align: center }
.days-step span { white-space: nowrap }
.forecast { font-weight: 600 }
.promise-form { display: grid; grid-template-columns: minmax(0, 1fr) 5.5rem auto; align-items: start; gap: .5rem; width: 100%; max-width: none }
/* Stet puts a message after its field or at the form's end. Each gets a row of its own. */
.promise-form > div:has(> input) { display: contents }
.promise-form input + *, .promise-form > :nth-child(n + 4) { grid-column: 1 / -1; order: 1 }
@media (max-width: 32rem) {
  .promise-form { grid-template-columns: minmax(0, 1fr) auto }
  .promise-form > :first-child input { grid-column: 1 / -1 }
}
.points-left { margin-top: -.5rem }
.picker { padding-top: 1rem; border-top: 1px solid var(--border); font-size: .8125rem; --gap: .5rem }
.picker button { max-width: min(17rem, 100%); border-radius: 2rem; font-weight: 400 }
.picker button span { overflow: hidden; text-overflow: ellipsis; white-space: nowrap }

/* Lists of promises */
.meter { display: flex; height: .625rem; overflow: hidden; border-radius: 1rem; background: var(--accent) }
.meter span { background: var(--tone); transition: width .2s, background-color .2s }
.meter span + span { border-inline-start: 2px solid var(--card) }
/* After the lock, only what's delivered is solid. The rest is an outline, or striped if it won't be done. */
.results :is(.open, .slipping, .missed) { background: var(--card); box-shadow: inset 0 0 0 1px var(--tone) }
.results .open { --tone: var(--muted-foreground) }
.results :is(.slipping, .missed) { background-image: repeating-linear-gradient(135deg, var(--tone) 0 1.5px, transparent 1.5px 5px) }
.meter.results span:first-child { border-start-start-radius: 1rem; border-end-start-radius: 1rem }
.meter.results span:last-child { border-start-end-radius: 1rem; border-end-end-radius: 1rem }
.meter-key { display: flex; flex-wrap: wrap; gap: .125rem .75rem; margin: -.25rem 0 0; color: var(--muted-foreground); font-size: .75rem }
.meter-key span { display: flex; align-items: center; gap: .3rem }
.meter-key i { width: .75rem; height: .625rem; border-radius: 3px }
:where(.meter-key i) { background: var(--tone, var(--accent)) }
.share { display: inline-grid; grid-template-columns: 7rem 2.75rem; align-items: center; text-align: end }
.promises { margin: 0; padding: 0; list-style: none }
.promises:not(:has(li)) { display: none }
.promises > li { display: flex; align-items: center; gap: .6rem; margin: 0; padding-block: .55rem }
.promises > li + li { border-top: 1px solid var(--border) }
.what { display: grid; flex: 1; justify-items: start; gap: .125rem; min-width: 0; overflow-wrap: anywhere }
.mine .empty { padding-block: 1.25rem }
.mine .title { font-size: 1rem }
.what label { font-weight: 400; cursor: pointer }
.what [type=checkbox] { width: 1.25rem; height: 1.25rem }
.ticked .title { color: var(--muted-foreground); text-decoration: line-through }
.mark { display: flex; color: var(--tone) }
.reason, .owing { color: var(--warning); font-weight: 500 }
.missed .reason { color: var(--destructive) }
.note { display: flex; gap: .3rem; color: var(--muted-foreground); white-space: pre-line }
.note svg { flex: none; width: 1em; height: 1lh }
.what > label ~ small { margin-inline-start: 1.75rem }
.circumstance { display: flex; align-items: center; gap: .4rem; margin: 0; color: var(--muted-foreground); font-size: .8125rem }
.over { margin: 0 }
.excuse { justify-self: start; align-self: start }
.owed { background: var(--warning-soft); border-color: transparent }
.points { flex: none; color: var(--muted-foreground); font-size: .8125rem; font-weight: 600; font-variant-numeric: tabular-nums }

.lanes { display: grid; grid-template-columns: repeat(auto-fill, minmax(min(19rem, 100%), 1fr)); gap: 1rem }
.lane h3 { margin: 0 }
.lane { align-content: start; --gap: .75rem }
.lane > header { display: flex; flex-wrap: nowrap; align-items: center; gap: .6rem }
.lane > header > div { flex: 1; min-width: 0; overflow-wrap: anywhere }

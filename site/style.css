@import "stet/look";

/* The build works out the page's colors from this one, which is the blue of an İznik tile. */
@palette { color: #1f4e8c; gray: warm; buttons: ink }

:root {
  --radius: 6px;
  --backdrop: light-dark(#efe9df, #c9c2b6);
  /* Blue and rust are for yes and no, which leaves green and red for right and wrong. */
  --yes: light-dark(#1f4e8c, #8db6ee);
  --no: light-dark(#a24e1b, #eda673);
  --font-heading: "Iowan Old Style", "Palatino Linotype", Palatino, Georgia, "Liberation Serif", serif;
}

h1 { font-size: 2rem; font-weight: 500 }
h2 { font: 500 1.35rem/1.25 var(--font-heading) }
.brand { font-family: var(--font-heading); font-size: 1.2rem }
@media (48rem <= width < 62rem) {
  .shell > header .wide-only, .shell > header nav svg { display: none }
}
.pair { display: grid; grid-template-columns: 1fr 1fr; gap: 1rem; align-items: start }

/* A sample's picture, and a screen that has one beside its details */
.picture { position: relative; aspect-ratio: 5 / 6; overflow: hidden; border-radius: var(--radius); background: var(--backdrop) }
.picture > img { display: block; width: 100%; height: 100%; object-fit: contain }
.uploads [data-stage=failed] > :not(img, button) { flex: 1 1 18rem }
.list .picture { flex: none; width: 3rem }
.sketch { display: block; width: 100%; height: 100%; fill: none; stroke: #2a2622; stroke-width: 1.1; stroke-linejoin: round; stroke-linecap: round }
.sketch .seams { stroke-width: .8; opacity: .6 }
.sketch .light-thread { stroke: #fff; opacity: .45 }
.spread { display: grid; grid-template-columns: minmax(0, 2fr) minmax(0, 3fr); gap: 2.5rem; align-items: start }
.spread > .stack { --gap: 1.25rem }
.columns > form { align-self: start }
form > footer { align-items: center }
.as-typed { white-space: pre-line; overflow-wrap: anywhere }
@media (width < 48rem) {
  .spread { grid-template-columns: minmax(0, 1fr); gap: 1.25rem }
}

/* Samples side by side, as on a clothes rail */
.rail { display: grid; grid-template-columns: repeat(auto-fill, minmax(min(15rem, 42%), 1fr)); gap: 2rem 1.25rem; margin-bottom: 0; padding: 0; list-style: none }
.rail:empty { display: none }
.rail > li { display: flex; flex-direction: column; gap: .25rem; margin: 0; min-width: 0 }
.rail .tallies { margin-top: auto }
.rail > li > a { color: inherit; text-decoration: none }
.rail > li > a:hover h3 { text-decoration: underline }
.rail h3 { margin: .7rem 0 0; font: 500 1.2rem/1.25 var(--font-heading); overflow-wrap: anywhere }

/* Voting */
.yes { --side: var(--yes) }
.no { --side: var(--no) }
.tie { --side: var(--muted-foreground) }
.choices { display: grid; grid-template-columns: 1fr 1fr; gap: .5rem }
.rail p { margin: 0 }
.rail .choices { margin-top: auto; padding-top: .4rem }
.rail .choices button { padding-inline: .25rem }
.choices button { min-height: 2.75rem; border: 1px solid var(--input); background: var(--card); color: var(--side) }
.choices button:hover { border-color: var(--side) }
.choices button[aria-pressed=true] { border-color: var(--side); background: var(--side); color: var(--background) }
.choices button.sending { border: 1px dashed var(--side); opacity: .6 }
.choices > p { grid-column: 1 / -1; order: -1; margin: 0 }
.with-icon { display: flex; gap: .5rem }
.with-icon > svg { flex: none; margin-top: .15em }

/* Verdicts */
.pair:has(.count) { gap: clamp(1rem, 4vw, 2.5rem) }
.count { display: grid; gap: .35rem; min-width: 0 }
.count h3 { font: inherit; color: var(--muted-foreground) }
.count strong { font: 500 2.5rem/1.1 var(--font-heading); color: var(--side) }
.tallies { display: grid; gap: .15rem; margin: 0 }
.tallies > div { display: flex; align-items: baseline; flex-wrap: wrap; justify-content: space-between; gap: 0 1rem }
.tallies dt { color: var(--muted-foreground) }
.tallies dd { margin: 0 }
.bar { display: block; width: 100%; height: .9rem; border-radius: 3px }
.bar rect { fill: var(--side); stroke: var(--card); stroke-width: 2px; vector-effect: non-scaling-stroke }

/* Sales against the target */
.meter { width: 100%; height: 42px; overflow: visible }
.meter .made { fill: var(--border) }
.meter .sold { fill: var(--muted-foreground) }
.meter.missed .sold { fill: var(--destructive) }
.meter.met .sold { fill: var(--success) }
.meter line { stroke: var(--foreground); stroke-width: 2 }
.meter text { fill: var(--foreground); font-size: .9em }
#log small { white-space: normal; overflow-wrap: anywhere }
.mark { display: inline-flex; vertical-align: middle; gap: .25rem; align-items: center; font-weight: 500 }

/* Weights */
.my-weight { display: flex; gap: .75rem; align-items: center; color: var(--muted-foreground); text-decoration: none }
.my-weight b { display: grid; place-items: center; width: 3rem; height: 3rem; border-radius: 50%; background: var(--foreground); color: var(--background); font: 500 1.6rem/1 var(--font-heading) }
.sum { display: grid; gap: .5rem }
.sum > div { display: flex; justify-content: space-between; align-items: baseline }
.sum dd { margin: 0; font: 500 1.5rem/1.2 var(--font-heading) }
.sum > :last-child { padding-top: .6rem; border-top: 2px solid }
.sum > :last-child dd { font-size: 4rem; line-height: 1 }
.chart { width: 100%; height: 164px }
.chart text { fill: var(--muted-foreground); font-size: .85em }
.chart .grid { stroke: var(--border) }
.chart .trend { stroke: var(--foreground); stroke-width: 1.5 }
.chart .right { fill: var(--success) }
.chart .wrong { fill: var(--card); stroke: var(--destructive); stroke-width: 2 }

/* The buyer's desk */
.trays { display: grid; grid-template-columns: repeat(auto-fit, minmax(min(28rem, 100%), 1fr)); gap: 2.5rem; align-items: start }
.trays h2 { margin-bottom: .5rem; padding-top: .75rem; border-top: 2px solid }
.trays li small { white-space: normal }
.turnout { display: grid; gap: .2rem; justify-items: end; font-size: .93em }
.trays li { position: relative; align-items: center }
.trays li a { color: inherit; font-weight: 600; text-decoration: none }
.trays li a::after { content: ""; position: absolute; inset: 0 }
.trays li a:hover { text-decoration: underline }

/* Collections */
.collection h2 a { color: inherit }
#rankings ul { display: grid; grid-template-columns: repeat(auto-fill, minmax(min(14rem, 42%), 1fr)); gap: .75rem 1.25rem; padding: 0; list-style: none }
#rankings li { display: grid; align-content: start; margin: 0 }
#ranking small { display: block }
#ranking :is(th, th *, small, .badge) { white-space: normal }
@media (width >= 48rem) {
  #ranking :is(th, td) { padding-inline: .5rem }
}
/* On a phone's card, the picture and the name follow the rank, and take the rest of its line. */
#ranking tbody tr > :first-child { flex: none; min-width: 2ch }
#ranking tbody .card-top { flex: 1 1 0 }
#ranking .sample-link { min-width: 8rem; overflow-wrap: anywhere }
form.decisions { max-width: none }
/* A click that misses a field mustn't leave the form. */
.decisions .row-link::before, .decisions .row-link::after { content: none }
.decision { display: grid; grid-template-columns: 1fr 1fr; gap: .35rem; width: min(13rem, 54vw); padding-block: .25rem; white-space: normal }
.decision > select, .decision > .field-error, .decision > .unsaved { grid-column: 1 / -1 }
.decision > .unsaved { justify-self: start }
.decisions > footer.has-changes { position: sticky; bottom: 0; z-index: 3; padding-block: .75rem; border-top: 1px solid var(--border); background: var(--background) }
html:has(.has-changes) { scroll-padding-bottom: 11rem }
@media (width < 48rem) {
  /* It sits on the bar of links at the foot of a phone's screen. */
  .decisions > footer.has-changes { bottom: calc(3.5rem + env(safe-area-inset-bottom)); padding-block: .5rem }
  .has-changes > b { order: -1; flex-basis: 100% }
}
#ranking tr:has([aria-invalid=true]) { --row-background: color-mix(in srgb, var(--destructive) 8%, var(--background)) }
#collections { grid-column: 1 / -1 }
.draft-choices { display: grid; grid-template-columns: repeat(auto-fill, minmax(min(20rem, 100%), 1fr)); gap: .75rem 1.5rem }
.draft-choices > label { display: flex; gap: .75rem; align-items: center; overflow-wrap: anywhere }
.draft-choices .picture { flex: none; width: 3rem }
.draft-choices small { display: block }

/* Tables */
.sample-link { display: flex; gap: .75rem; align-items: center; white-space: normal }
.sample-link .picture { flex: none; width: 2.25rem }
.person { display: flex; gap: .75rem; align-items: center }
.person small { display: block }
b.side { color: var(--side) }

/* Signing in */
.doorway { display: grid; grid-template-columns: minmax(0, 4fr) minmax(0, 3fr); gap: 2rem 4rem; align-items: center; align-content: center; max-width: 64rem; min-height: 100dvh; margin-inline: auto; padding: 1.5rem }
.doorway .name { font: 500 2.5rem/1.15 var(--font-heading); color: var(--foreground) }
.languages { display: flex; gap: 1rem; justify-content: center }
.window { display: grid; grid-template-columns: repeat(3, 1fr); padding: 8% 3%; border-radius: var(--radius); background: var(--backdrop) }
@media (width < 48rem) {
  .doorway { grid-template-columns: minmax(0, 1fr) }
}
.sign-in { width: 100%; max-width: 24rem; margin-inline: auto }
.signed-out { visibility: hidden }
.sign-in-again { width: 26rem; border: 0; background: none; box-shadow: none }
.sign-in-again[open] { display: grid; gap: 1rem }
.sign-in-again > .row { order: -1 }
.sign-in-again::backdrop { background: var(--background) }

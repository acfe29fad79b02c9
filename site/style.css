@import "stet/look";

/* Blue ink on warm paper, which leaves red for clashes. */
@palette { color: #2c4a9a; gray: warm }

:root {
  --font-serif: "STIX Two Text", Charter, Cambria, "Liberation Serif", Georgia, serif;
  --font-heading: var(--font-serif);
  --radius: 0.4rem;
}

h1 { font-size: 2rem; letter-spacing: 0 }
h2 { font-family: var(--font-heading); font-size: 1.4rem; letter-spacing: 0 }
/* A long name breaks, so that it doesn't push a factor out of the window. */
hgroup, h2, h3, strong, .byline, .alert, .verdict small, .legend, .conversion > a { overflow-wrap: anywhere }
:is(h1, h2) .badge { font-family: var(--font-sans); vertical-align: middle }
.reading-width { max-width: 30rem }
.row-link { font-weight: 600 }
.list > li { gap: 0.75rem }
.byline { display: block; color: var(--muted-foreground) }

/* The frame */
.brand { font: 700 1.2rem var(--font-serif); white-space: nowrap }
.mark {
  display: grid; place-items: center; width: 1.75rem; height: 1.75rem; border-radius: var(--radius);
  background: var(--primary); color: var(--primary-foreground); line-height: 1;
}
nav .badge { min-width: 1.25rem; border-radius: 1rem; background: var(--destructive); color: var(--background); font-weight: 700 }
.me { display: flex; align-items: center; gap: 0.5rem; color: inherit; text-decoration: none }

/* Mathematics */
.symbol { font: italic 1.25em / 1.2 var(--font-serif); white-space: nowrap }
.symbol :is(sub, sup) { font-size: 0.68em; line-height: 0 }
/* A font for mathematics has very tall lines, so a script letter doesn't set its line's height. */
.symbol .script { font: normal 1em / 0 "STIX Two Math", "Cambria Math", "DejaVu Math TeX Gyre", math, serif }
.symbol b { font-style: normal; font-weight: 700 }
/* The accents take no width, and are centered on their letter, a little along its slant. */
.accented {
  display: inline-block; margin-inline: 0.07em; white-space: nowrap;
  > svg {
    display: inline; position: relative; left: calc(50% - 0.17em); width: 0.5em; max-width: none; margin-right: -0.5em; vertical-align: 0.54em;
    fill: none; stroke: currentColor; stroke-width: 6; stroke-linecap: round; stroke-linejoin: round;
  }
  &.tall > svg { left: calc(50% - 0.12em); vertical-align: 0.78em }
  > .marks { font-size: 0 }
}
.symbol-field { display: grid; grid-template-columns: 1fr minmax(5rem, auto); gap: 1rem; align-items: end }
.symbol-field output { min-height: 2rem; font-size: 1.2rem; text-align: center }
.factor { color: var(--primary-text); display: inline-flex; align-items: center; gap: 0.1em; font: 600 1.15em / 1.1 var(--font-serif); vertical-align: middle; white-space: nowrap }
.factor .long { white-space: normal; overflow-wrap: anywhere }
.unbroken { white-space: nowrap }
.stacked { position: relative; display: inline-grid; font-size: 0.78em; text-align: center }
.stacked > :last-child { border-top: 0.07em solid; padding-inline: 0.15em }
.equation { display: inline-flex; flex-wrap: wrap; align-items: start; gap: 0.25em 0.6em }
.term { display: inline-grid; justify-items: center }
.term > .symbol, .product { min-height: 2.1em; white-space: normal }
.term > .symbol { min-height: 0; line-height: 1.68 }
.term > small { color: var(--muted-foreground); font-size: 0.75rem; line-height: 1.1; text-align: center; white-space: normal; overflow-wrap: anywhere }
.product { display: inline-flex; align-items: center; gap: 0.45em; font-family: var(--font-serif) }
.equation.danger .factor { color: inherit }
.equation.large { font-size: 1.6rem }
.equation.large small { font-size: 0.9rem }
.blackboard { display: grid; justify-items: center; gap: 1rem; padding: 1.75rem 1rem; border-radius: var(--radius); background: var(--muted) }

/* In a list, the equals signs line up. The names wrap to make room for the factor. */
:is(td, summary, .steps > li) > .equation {
  display: inline-grid; grid-template-columns: 1fr fit-content(60%) 1fr; width: 22em; max-width: 100%;
  > :first-child { justify-items: end; small { text-align: end } }
  > .product > .factor { flex-grow: 1; justify-content: center; min-width: 1.7em }
  > :last-child { justify-items: start; small { text-align: start } }
}
@media (width < 48rem) { .links td > .equation { width: auto; white-space: normal } }

/* Links */
.note { max-width: 44rem; white-space: pre-wrap; overflow-wrap: anywhere }
.excerpt { display: -webkit-box; -webkit-box-orient: vertical; -webkit-line-clamp: 2; margin: 0; overflow: hidden; overflow-wrap: anywhere }
.relation { display: inline-flex; flex-wrap: wrap; align-items: center; gap: 0 0.4em }
/* A table that scrolled sideways could show only part of a factor. */
.conventions td { white-space: normal; overflow-wrap: anywhere }
.conventions > header > div {
  flex: 0 1 21rem; min-width: 0;
  label { display: flex; align-items: center; gap: 0.5rem; white-space: nowrap }
  input { flex: 1 }
}
.comment { display: flex; gap: 0.75rem }
.comment .note { margin: 0.15rem 0 0 }
.discussion form { max-width: 44rem }
.link-form { max-width: 52rem }
.link-form .alert { max-width: none }
.link-fields { display: grid; grid-template-columns: 1fr 9rem 1fr; gap: 1rem; align-items: start }
@media (width < 40rem) { .link-fields { grid-template-columns: 1fr } }
.steps { display: grid; margin: 0; padding: 0; list-style: none }
.steps > li {
  position: relative; display: flex; flex-wrap: wrap; align-items: center; gap: 0.5rem 1.5rem;
  padding: 0.75rem 0 0.75rem 1.25rem; margin-left: 0.3rem; border-left: 2px solid var(--primary);
}
.steps > li::before {
  content: ""; position: absolute; left: -6px; top: calc(50% - 5px); width: 10px; height: 10px;
  border-radius: 50%; background: var(--primary);
}
.steps .note { margin: 0 0 0.15rem }
.steps > li > div { flex: 1 1 16rem }

/* Converting */
.paper-pair { display: grid; grid-template-columns: 1fr auto 1fr; gap: 0.75rem; align-items: end }
.paper-pair > button { margin-bottom: 0.3rem }
.conversion { border-bottom: 1px solid var(--border) }
.conversion > summary::after { position: absolute; top: 1.5rem; right: 0.25rem }
.conversion > summary { position: relative; display: flex; flex-wrap: wrap; align-items: center; gap: 0.5rem 1rem; padding: 0.75rem 0; font-weight: 400 }
.conversion > summary > :first-child { flex: 0 1 21rem }
.conversion > summary > .equation { margin-inline-end: auto; font-size: 1.3rem }
.conversion > a { display: inline-block; margin-top: 0.75rem }
.conversion[open] { padding-bottom: 1rem }
.recent { display: grid; grid-template-columns: repeat(auto-fill, minmax(min(19rem, 100%), 1fr)); gap: 1rem; padding: 0; list-style: none }
.recent a { height: 100%; color: inherit; text-decoration: none }
.recent a:hover { border-color: var(--primary) }
.recent .equation { justify-content: center; font-size: 1.15rem }

/* Formulas */
.formula { font-family: var(--font-serif); line-height: 2; white-space: normal }
.formula.large { font-size: 1.6rem; text-align: center }
.formula .summand { display: inline-block; max-width: 100% }
.formula .symbol { white-space: normal; overflow-wrap: anywhere }
.formula .exponent { font-size: 0.85em; line-height: 0; white-space: nowrap }
.formula .coefficient { color: var(--primary-text); font-weight: 600; white-space: nowrap }
.formula .factor:not(:has(.stacked)) { vertical-align: baseline }
.formula mark.coefficient { display: inline-block; padding: 0 0.2em; border-radius: var(--radius); background: color-mix(in oklab, gold 45%, transparent) }
.formula .coefficient:has(.long) { display: inline-flex; align-items: center; gap: 0.25em; vertical-align: middle }
.formula-form { max-width: 60rem }
.term-fields { display: grid; grid-template-columns: 8rem 11rem 1fr auto; gap: 0.75rem; align-items: start; padding-bottom: 0.75rem; border-bottom: 1px solid var(--border) }
.term-fields .powers { display: grid; gap: 0.5rem; min-width: 0; margin: 0; padding: 0; border: 0 }
.power-fields { display: grid; grid-template-columns: 1fr 5rem auto; gap: 0.5rem; align-items: start }
:is(.term-fields, .power-fields) > button, .powers > .row:first-child { margin-top: 1.6rem }
@media (width < 48rem) {
  .term-fields { grid-template-columns: 1fr 1fr auto }
  .term-fields .powers { grid-area: 2 / 1 / 3 / -1 }
  .powers > .row:first-child { margin-top: 0 }
}
.legend { display: flex; flex-wrap: wrap; align-items: baseline; justify-content: center; gap: 0.25rem 1.5rem; margin: 0; padding: 0; list-style: none }

/* Maps */
.map { display: block; width: 100%; margin: auto; font: 14px var(--font-sans); text-anchor: middle }
.map-frame .map { min-height: 16rem; max-height: 30rem; padding-bottom: 2.5rem }
.map .node { pointer-events: none }
.map .node circle { fill: var(--foreground); stroke: var(--card); stroke-width: 2 }
.map .node text { fill: var(--foreground); stroke: var(--card); stroke-width: 4; stroke-linejoin: round; paint-order: stroke }
.map .band path { fill: none; stroke: transparent; stroke-width: 10 }
.map .edge { color: var(--primary-text); text-decoration: none }
.map .edge.held { color: var(--destructive) }
.map .edge path { fill: none; stroke: currentColor; stroke-width: 1.75 }
.map .edge.held path { stroke-dasharray: 6 4 }
.map .edge.held .gaps { stroke: transparent; stroke-dasharray: none }
.map .edge:hover path { stroke-width: 3 }
.map .edge rect { fill: var(--card); stroke: currentColor }
.map .edge :is(text, polygon) { fill: currentColor; font: 700 15px var(--font-serif) }
.map-frame .zoomable-frame { border: 1px solid var(--border); border-radius: var(--radius); background: var(--card) }

/* Clashes */
/* There may be thousands of links, so a later card is only laid out when it comes into view. */
main > article.card:nth-of-type(n + 6) { content-visibility: auto; contain-intrinsic-height: auto 40rem }
.loop { display: flex; flex-wrap: wrap; align-items: center; gap: 1.25rem }
.loop > .verdict { flex: 1 0 100% }
.loop-map { flex: 1 1 20rem; min-width: 0; > .map { max-height: 30rem } }
.loop-links { flex: 3 1 38rem; min-width: 0 }
.loop h3 { margin: 0.75rem 0 0.25rem; color: var(--muted-foreground); font: 600 0.75rem var(--font-sans); letter-spacing: 0.06em; text-transform: uppercase }
.verdict { display: flex; flex-wrap: wrap; justify-content: space-evenly; gap: 1.5rem 2rem; font-size: 1.2rem }
.verdict > div { display: grid; justify-items: center; align-content: start; gap: 0.5rem; text-align: center }
.verdict > div > small { color: var(--muted-foreground); font-size: 0.85rem }
.failure .verdict { width: 100% }
.failure section { border-top: 1px solid var(--border) }
.failure section > header { gap: 0.5rem 2rem; h3 { margin: 0 } }
.round-trip { font-family: var(--font-serif); line-height: 2.1; word-spacing: 0.15em }
.steps.held > li { border-left: 2px dashed var(--destructive) }
.steps.held > li::before { background: var(--destructive) }

/* Signing in */
.doorstep { padding-top: 12vh }
.refusal { max-width: 36rem; margin: 10vh auto; h1 { font-size: 1.5rem } }
.welcome {
  display: flex; flex-wrap: wrap; place-content: center; align-items: center; gap: 2rem 4rem;
  min-height: 90dvh; padding: 2rem 1rem;
  > :first-child { flex: 0 1 28rem }
  > .sign-in { margin: 0 }
  h1 { font-size: 2.6rem }
}
.sign-in { width: 100%; max-width: 24rem; margin-inline: auto }
.signed-out { visibility: hidden }
.sign-in-again { width: 26rem; border: 0; background: none; box-shadow: none }
.sign-in-again[open] { display: grid; gap: 1rem }
.sign-in-again > .row { order: -1 }
.sign-in-again::backdrop { background: var(--background) }
fieldset[name=code] { display: contents }

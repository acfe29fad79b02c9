@import "stet/look";

/* Blue ink on warm paper, which leaves red for clashes. */
@palette { color: #2c4a9a; gray: warm }

:root {
  --font-serif: "STIX Two Text", Charter, Cambria, "Liberation Serif", Georgia, serif;
  --font-heading: var(--font-serif);
  --radius: 0.4rem;
}

h1 { font-size: 2rem; letter-spacing: 0 }
h2 { font-size: 1.35rem; letter-spacing: 0 }
.reading-width { max-width: 30rem }
.byline { display: block; color: var(--muted-foreground) }

/* The frame */
.brand { font: 700 1.2rem var(--font-serif); white-space: nowrap }
.mark {
  display: grid; place-items: center; width: 1.75rem; height: 1.75rem; border-radius: var(--radius);
  background: var(--primary); color: var(--primary-foreground); line-height: 1;
}
.me { display: flex; align-items: center; gap: 0.5rem; color: inherit; text-decoration: none }

/* Mathematics */
.symbol { font: italic 1.25em / 1.2 var(--font-serif); white-space: nowrap }
.symbol :is(sub, sup) { font-size: 0.68em; line-height: 0 }
.symbol-field { display: grid; grid-template-columns: 1fr minmax(5rem, auto); gap: 1rem; align-items: end }
.symbol-field output { min-height: 2rem; font-size: 1.2rem; text-align: center }

/* Signing in */
.doorstep { padding-top: 12vh }
.sign-in { width: 100%; max-width: 24rem; margin-inline: auto }
.signed-out { visibility: hidden }
.sign-in-again { width: 26rem; border: 0; background: none; box-shadow: none }
.sign-in-again[open] { display: grid; gap: 1rem }
.sign-in-again > .row { order: -1 }
.sign-in-again::backdrop { background: var(--background) }
fieldset[name=code] { display: contents }

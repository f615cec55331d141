@import "stet/look";

@palette { color: #1f5fa8; gray: warm }

:root {
  --font-size: 15px;
  --font-heading: Charter, "Iowan Old Style", Georgia, serif;
  --own: light-dark(#1f5fa8, #7fb4f5);
  --middle: light-dark(#b96a0b, #f0b057);
  --lamp: #fcd34d;
}

.brand svg { fill: var(--lamp) }

/* Here the links are in the top bar, which has no room for their icons too. */
@media (48rem < width < 64rem) {
  .shell nav svg { display: none }
  .shell nav a { padding-inline: 0.4rem }
}

.form-card { max-width: 34rem }

.sign-in { width: 100%; max-width: 24rem; margin-inline: auto }
.signed-out { visibility: hidden }
.sign-in-again { width: 26rem; border: 0; background: none; box-shadow: none }
.sign-in-again[open] { display: grid; gap: 1rem }
.sign-in-again > .row { order: -1 }
.sign-in-again::backdrop { background: var(--background) }
fieldset[name=code] { display: contents }

main > .alert { max-width: none }
h1 { overflow-wrap: anywhere }
.eyebrow { font-size: 0.8rem; font-weight: 600; letter-spacing: 0.06em; text-transform: uppercase; color: var(--muted-foreground) }
.spread { display: flex; justify-content: space-between; align-items: start; gap: 1rem }
.columns.top { align-items: start }
.columns.apart { column-gap: 3rem }
li:has(> .housemate) { align-items: center; gap: 0.75rem }

/* Radio buttons and checkboxes, as a row of chips. */
.choices { display: flex; flex-flow: row wrap; gap: 0.5rem }
.choices label { padding: 0.4rem 0.75rem; border: 1px solid var(--border); border-radius: var(--radius) }
.choices label:has(:checked) { border-color: var(--ring); background: var(--selected) }
.choices .field-error { order: 1; flex-basis: 100% }

/* A meter's number looks as it does on the meter. */
.meter-number, .meter-input {
  font-family: ui-monospace, Menlo, Consolas, monospace;
  letter-spacing: 0.12em;
  color: #fafaf9;
  background: light-dark(#292524, #0c0a09);
}
.meter-number { padding: 0.1em 0.3em 0.1em 0.42em; border-radius: 0.25em }
.meter-input { height: 3.5rem; font-size: 1.9rem; letter-spacing: 0.3em; text-align: center; caret-color: var(--lamp) }

td.wraps, .pin-first td.wraps .badge { white-space: normal }
.remarks { display: inline-flex; flex-wrap: wrap; align-items: center; gap: 0.25rem 0.5rem }

.tiles { display: grid; grid-template-columns: repeat(auto-fill, minmax(min(100%, 18rem), 1fr)); gap: 1rem }
.tiles .card { align-content: space-between; justify-content: stretch }
.tile-link { display: flex; justify-content: space-between; align-items: center; color: var(--primary-text) }
.error-page { max-width: 40rem; margin-inline: auto; padding: 3rem 1rem }

@import "stet/look";

/* Herb green, with roomy controls for a cook who is standing at a tablet. */
@palette { color: #2f6b3c; gray: warm }
:root { --spacing: 4.5px; --font-size: 15px }

label input[role=combobox] { width: 100% }
.list small { white-space: normal }
.list .field-error { color: var(--destructive) }
.short-form { max-width: 30rem }
.fields { display: grid; grid-template-columns: repeat(auto-fit, minmax(11rem, 1fr)); gap: 1rem; align-items: start }
.fields.three { grid-template-columns: repeat(auto-fit, minmax(max(11rem, 30%), 1fr)) }
.full-width { max-width: none }
.form-dialog { width: 32rem }
.form-dialog > hgroup { margin-block-end: 1.25rem }

.sign-in { width: 100%; max-width: min(24rem, 100% - 2rem); margin: 8vh auto 0 }
.sign-in > svg { width: 2.5rem; height: 2.5rem; color: var(--primary-text) }
.signed-out { visibility: hidden }
.sign-in-again { width: 26rem; border: 0; background: none; box-shadow: none }
.sign-in-again[open] { display: grid; gap: 1rem }
.sign-in-again > .row { order: -1 }
.sign-in-again::backdrop { background: var(--background) }
fieldset[name=code] { display: contents }
/* A tablet has room in the top bar for the sections' names, but not for their icons too. */
.brand { white-space: nowrap }
@media (48rem < width < 66rem) { .shell > header nav svg { display: none } }
.account-menu { padding-inline: 0.25rem }

.number-search { position: relative; display: flex; flex-direction: row; gap: 0 }
.number-search > input { width: 5.5rem }
.number-search > .field-error { position: absolute; inset-block-start: 100%; background: var(--background); white-space: nowrap }

/* The button's margin puts it level with the fields, whether or not one has a message below it. */
.inline-form { display: flex; flex-flow: row wrap; align-items: start; max-width: none }
.inline-form > div { flex: 1 1 8rem }
.inline-form > div:first-child { flex: 3 1 14rem }
.inline-form > button { margin-block-start: 1.75rem }

/* A container's name and number, and its day. */
.container-link { color: inherit; font-weight: 600; text-decoration: none }
.container-link:hover { text-decoration: underline }
.tag { color: var(--muted-foreground); font-weight: 500; font-variant-numeric: tabular-nums }
.alert:has(> svg) { display: flex; align-items: center; gap: 0.5rem }
.day { white-space: nowrap }
.day-dot {
  display: inline-block; min-width: 2.9rem; padding: 0.15rem 0.4rem; border-radius: 1rem;
  background: var(--day-color); color: white; print-color-adjust: exact;
  font-size: 0.7rem; font-weight: 700; letter-spacing: 0.04em; line-height: 1.4;
  text-align: center; text-transform: uppercase; vertical-align: 0.1em;
}
.weekday-1 { --day-color: #1d63c9 }
.weekday-2 { --day-color: #f5c91d; color: #2a2200 }
.weekday-3 { --day-color: #cf2b2b }
.weekday-4 { --day-color: #7d4e2a }
.weekday-5 { --day-color: #1f8040 }
.weekday-6 { --day-color: #f58a1f; color: #2e1600 }
.weekday-7 { --day-color: #1c1c1c; box-shadow: 0 0 0 1px #777 inset }
.badge.frozen { background: color-mix(in srgb, #1d63c9 18%, var(--background)); color: var(--foreground) }
.cause > small { display: block; color: var(--muted-foreground) }

/* A container's screen. */
.facts { display: grid; grid-template-columns: repeat(auto-fit, minmax(12rem, 1fr)); gap: 1.25rem 2rem }
.facts.expired { border-color: var(--destructive) }
.facts :is(dt, dd) { margin: 0 }
.facts :is(dt, dd:not(.figure, .danger)) { color: var(--muted-foreground) }
.figure { font-size: 1.5rem; font-weight: 600; line-height: 1.5 }
.figure .day-dot { min-width: 3.6rem; font-size: 0.9rem; vertical-align: 0.2em }
.taken-back :is(.event, .number) { color: var(--muted-foreground); text-decoration: line-through }
.limits > li { display: grid; grid-template-columns: 2fr 3fr 10rem; gap: 0.5rem 1.25rem }
.day-cells { display: grid; grid-auto-flow: column; grid-auto-columns: 1fr; gap: 3px }
.day-cells > span {
  border: 1px dashed var(--border); border-radius: 4px; color: var(--muted-foreground);
  font-size: 0.75rem; line-height: 1.6rem; text-align: center;
}
.day-cells > .good {
  border-color: transparent; color: var(--foreground);
  background: color-mix(in srgb, var(--primary) 22%, var(--background));
}
.limits > li:first-child .good { background: var(--primary); color: var(--primary-foreground) }

@media (width < 40rem) {
  .limits > li { grid-template-columns: 1fr auto }
  .day-cells { grid-area: 2 / 1 / auto / -1 }
}

/* Mixing. */
.mix { display: grid; align-items: start }
@media (width >= 56rem) { .mix { grid-template-columns: 3fr 2fr } }
.mix > .form-error { grid-column: -2 }
.ingredient .grams { flex: 0 0 7rem }
@media (width < 40rem) { .ingredient > :first-child { flex-basis: 100% } }
.offer { display: flex; flex: 1; gap: 0.75rem }
.offer > .day { margin-inline-start: auto }
.forecast {
  display: grid; grid-template-columns: auto 1fr; align-items: baseline; gap: 0.5rem 1rem;
  padding: 1rem; border-radius: var(--radius); background: var(--muted);
}
.forecast dt { color: var(--muted-foreground) }
.forecast :is(dt, dd) { margin: 0 }

/* The day's lists. */
.week { display: grid; grid-template-columns: repeat(7, minmax(0, 1fr)); padding: 0 0 0.75rem; list-style: none }
.week > li { display: grid; justify-items: center; padding-block: 0.25rem }
.week > li + li { border-inline-start: 1px solid var(--border) }
.week strong { margin-block-start: 0.4rem; font-size: 1.75rem; line-height: 1.15 }
.week small { color: var(--muted-foreground) }
.week .quiet strong { color: var(--muted-foreground); font-weight: 400 }
.use-first { margin-block-start: 2rem; --gap: 0.9rem }
.use-first > h2 { font-size: 1.35rem }
.day-card { padding: 0; overflow: clip }
.day-card > header {
  display: flex; flex-wrap: wrap; align-items: center; justify-content: space-between; gap: 0 1rem;
  margin: 0; padding: 0.65rem 1rem; background: var(--muted);
}
.day-card > header > :is(h2, h3) { display: flex; align-items: center; gap: 0.5rem }
.day-card > header > p { color: var(--muted-foreground) }
.day-card > .list { padding-inline: 1rem }
.day-card.discard { border-color: var(--destructive) }
.discard > header { background: color-mix(in srgb, var(--destructive) 12%, var(--card)) }
.relabel > header { background: color-mix(in srgb, #f5c91d 25%, var(--card)) }
.board-row { display: grid; grid-template-columns: 2fr 3fr 9.5rem; gap: 0.25rem 1rem; break-inside: avoid }
.board-row > button { justify-self: end }
.why { color: var(--muted-foreground) }
.why .container-link { color: var(--foreground) }

@media screen and (width < 40rem) {
  .week .day-dot { min-width: 2.5rem; padding-inline: 0 }
  .board-row { grid-template-columns: 1fr auto }
  .board-row > .why { grid-area: 2 / 1 / auto / -1; font-size: 0.9rem }
  .board-row .cause > small { display: inline }
  .board-row .cause > small::before { content: "· " }
}

@media print { button, .button, dialog h2 { display: none } }

/* A label is black on white in any theme, as it will be on the tub. */
.tub-label {
  display: flex; max-width: 30rem; overflow: clip; border: 1px solid #888; border-radius: 0.5rem;
  background: white; color: black; break-inside: avoid; print-color-adjust: exact;
}
.tub-label > div { padding: 0.75rem 1rem; overflow-wrap: anywhere }
.tub-label p { margin: 0 }
.tub-label small { color: #444 }
.tub-label .handling { font-weight: 700 }
.tub-label .name { font-size: 1.25rem; font-weight: 700 }
:where(.stripe) {
  display: grid; flex: 0 0 4.5rem; place-items: center; background: var(--day-color); color: white;
  font-size: 1.2rem; font-weight: 800; text-transform: uppercase;
}
.wrong-label { display: flex; align-items: center; justify-content: space-between }

/* The waste report. */
.bars { display: grid; gap: 0.9rem; padding: 0; list-style: none }
.bars > li { display: grid; grid-template-columns: 1fr auto; gap: 0.25rem 1rem }
.bar { grid-column: 1 / -1; min-width: 2px; height: 0.6rem; border-radius: 3px; background: var(--primary); print-color-adjust: exact }

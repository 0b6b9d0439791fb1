@import "stet/look";

/* Herb green, with roomy controls for a cook who is standing at a tablet. */
@palette { color: #2f6b3c; gray: warm }
:root { --spacing: 4.5px; --font-size: 15px }

.short-form { max-width: 30rem }
.fields { display: grid; grid-template-columns: repeat(auto-fit, minmax(11rem, 1fr)); gap: 1rem; align-items: start }
.form-dialog { width: 32rem }
.form-dialog > hgroup { margin-block-end: 1.25rem }

.sign-in { width: 100%; max-width: 24rem; margin: 8vh auto 0 }
.sign-in > svg { width: 2.5rem; height: 2.5rem; color: var(--primary-text) }
.signed-out { visibility: hidden }
.sign-in-again { width: 26rem; border: 0; background: none; box-shadow: none }
.sign-in-again[open] { display: grid; gap: 1rem }
.sign-in-again > .row { order: -1 }
.sign-in-again::backdrop { background: var(--background) }
fieldset[name=code] { display: contents }

/* The button's margin puts it level with the fields, whether or not one has a message below it. */
.inline-form { display: flex; flex-flow: row wrap; align-items: start; max-width: none }
.inline-form > div { flex: 1 1 8rem }
.inline-form > div:first-child { flex: 3 1 14rem }
.inline-form > button { margin-block-start: 1.75rem }

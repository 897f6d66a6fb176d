@import "stet/look";

/* Ripe wheat, on warm grays. */
@palette { color: #a86a0b; gray: warm }

:root { --stubble: color-mix(in oklab, var(--chart-1) 35%, var(--background)) }

.own-name { max-width: 12rem; overflow: hidden; text-overflow: ellipsis; white-space: nowrap }

.sign-in { width: 100%; max-width: 24rem; margin-inline: auto }
.signed-out { visibility: hidden }
.sign-in-again { width: 26rem; border: 0; background: none; box-shadow: none }
.sign-in-again[open] { display: grid; gap: 1rem }
.sign-in-again > .row { order: -1 }
.sign-in-again::backdrop { background: var(--background) }
fieldset[name=code] { display: contents }
.password-form { max-width: 28rem }
.unit { color: var(--muted-foreground); font-weight: 400; white-space: nowrap }
.row-buttons { --gap: .25rem; flex-wrap: nowrap; justify-content: end }

/* A short list of labels, each with a number at the end of its line. */
.figures { display: grid; gap: .4rem; margin: 0 }
.figures > div { display: flex; justify-content: space-between; align-items: baseline; gap: 1rem }
.figures dt { color: var(--muted-foreground); font-weight: 400 }
.figures dd { margin: 0; font-weight: 600; font-variant-numeric: tabular-nums; white-space: nowrap }
.preview { padding: .75rem 1rem; border-radius: var(--radius); background: var(--muted) }
.preview:empty { display: none }

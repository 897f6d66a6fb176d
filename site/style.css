@import "stet/look";

/* Ripe wheat, on warm grays. */
@palette { color: #a86a0b; gray: warm }

.own-name { max-width: 12rem; overflow: hidden; text-overflow: ellipsis; white-space: nowrap }

.sign-in { width: 100%; max-width: 24rem; margin-inline: auto }
.signed-out { visibility: hidden }
.sign-in-again { width: 26rem; border: 0; background: none; box-shadow: none }
.sign-in-again[open] { display: grid; gap: 1rem }
.sign-in-again > .row { order: -1 }
.sign-in-again::backdrop { background: var(--background) }
fieldset[name=code] { display: contents }
.password-form { max-width: 28rem }
.unit { color: var(--muted-foreground); font-weight: 400; white-space: nowrap }

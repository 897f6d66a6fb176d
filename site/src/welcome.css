.welcome { display: flex; flex-wrap: wrap; align-items: center; gap: 2rem }
.poster { flex: 1 1 26rem; overflow: hidden; border-radius: calc(var(--radius) * 2); background: var(--board) }
.poster hgroup { padding: clamp(1.5rem, 5vw, 3rem) }
.poster h1 { color: var(--gold); font-size: clamp(2.25rem, 6vw, 3.5rem); line-height: 1.1 }
.poster p { color: var(--chalk); font-size: 1.15rem }
.prairie { display: block; width: 100% }

.steps { --column-width: 15rem }
.steps h3 { display: flex; align-items: center; gap: .5rem; margin-bottom: .35rem; color: var(--primary-text) }
.steps p { color: var(--muted-foreground) }

.chart { --axis: 3.25rem; --bars: 3.5rem; margin-block: 1rem; margin-inline: 0; color: var(--muted-foreground); font-size: .8rem }
figcaption { display: flex; flex-wrap: wrap; gap: .25rem 1.25rem; margin-bottom: 1.25rem; font-size: inherit }
.key::before { content: ""; display: inline-block; width: 1rem; margin-right: .4rem; vertical-align: middle }
.key.terminal::before { border-top: 3px solid var(--chart-1) }
.key.depot::before { border-top: 2px dashed var(--chart-2) }
.key.volume::before { width: .6rem; height: .7rem; background: var(--stubble) }

.frame { position: relative; margin-left: var(--axis); padding-bottom: calc(var(--bars) + .75rem) }
.plot { position: relative; height: clamp(9rem, 24vw, 14rem) }
.tick { position: absolute; inset-inline: 0; border-top: 1px solid var(--border) }
.tick span { position: absolute; right: calc(100% + .6rem); translate: 0 -50%; font-variant-numeric: tabular-nums; white-space: nowrap }
svg { position: absolute; width: 100%; height: 100%; overflow: visible }
polyline { fill: none; stroke-linejoin: round; vector-effect: non-scaling-stroke }
polyline.terminal { stroke: var(--chart-1); stroke-width: 2.5 }
polyline.depot { stroke: var(--chart-2); stroke-width: 2; stroke-dasharray: 5 4 }
.dot { position: absolute; width: 8px; height: 8px; translate: -50% -50%; border-radius: 50%; background: var(--chart-1) }
.dense .dot:not(:last-child) { display: none }

.days { position: absolute; inset: 0; display: flex; border-bottom: 1px solid var(--input) }
.day { flex: 1; min-width: 0; display: flex; align-items: end; justify-content: center }
.day:hover { background: color-mix(in oklab, var(--chart-1) 12%, transparent) }
.bar { width: min(70%, 1.75rem); height: var(--bars); background: var(--stubble); transform-origin: bottom }

.dates { position: relative; height: 1.75rem; margin-left: var(--axis) }
.dates span { position: absolute; top: .4rem; translate: -50% 0; white-space: nowrap }

@media (max-width: 40rem) { .dot { width: 5px; height: 5px } }

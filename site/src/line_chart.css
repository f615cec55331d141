figure { margin-inline: 0 }
figcaption { gap: 0.25rem 1.25rem; font-size: 0.875rem }
.own { --line: var(--own) }
.middle { --line: var(--middle) }
.key { display: flex; align-items: center; gap: 0.5rem }
.key::before { content: ""; width: 1.5rem; height: 3px; border-radius: 1rem; background: var(--line) }
.key.middle::before { height: 9px; background: var(--band) }

.plot { position: relative; display: flex; height: 16rem; margin: 0.5rem 0 2.5rem 2.75rem; font-size: 0.75rem }
svg { position: absolute; width: 100%; height: 100%; overflow: visible; pointer-events: none }
text { fill: var(--muted-foreground); text-anchor: end; dominant-baseline: middle }
line { stroke: var(--line); stroke-width: 3; stroke-linecap: round }
line.rule { stroke: var(--border); stroke-width: 1 }
circle { fill: var(--line) }
.long circle { r: 2.5px }

/* The group's line is the wider, so that it still shows when the home is itself the middle. */
.middle { --band: color-mix(in oklab, var(--middle) 35%, var(--card)) }
.middle line { stroke: var(--band); stroke-width: 10 }
.middle circle { stroke: var(--line); stroke-width: 3 }

.month { position: relative; flex: 1; color: var(--muted-foreground); text-decoration: none }
.month:hover { background: var(--selected) }
.label { position: absolute; top: calc(100% + 0.4rem); left: 50%; translate: -50%; display: grid; text-align: center; white-space: nowrap }

/* Neighboring marks have their flags at different heights, so that each can be read. */
.plot:has(.mark) { margin-top: 1.5rem }
.mark { position: absolute; top: 0; bottom: 0; border-left: 1px dashed var(--muted-foreground); pointer-events: none }
.mark:has(.outside) { border-color: transparent }
.mark .flag { position: absolute; top: -1.3rem; translate: -50% }
.tier-1 .flag { top: 0 }
.tier-2 .flag { top: 1.3rem }
.flag { flex: none; width: 1.25rem; border: 1px solid var(--foreground); border-radius: 50%; font: 600 0.7rem / calc(1.25rem - 2px) var(--font-sans); text-align: center; color: var(--card); background: var(--foreground) }
.flag.outside { color: var(--foreground); background: var(--card) }
.marked { display: flex; flex-flow: row wrap; gap: 0.25rem 1.25rem; margin: 0; padding: 0; font-size: 0.875rem; overflow-wrap: anywhere }
.marked li { display: flex; align-items: baseline; gap: 0.4rem; margin: 0 }

/* Where there's no room to name every month, only the quarters or the years are named. */
.long .month:not(.quarter) .name, .longest .name { visibility: hidden }
@media (width < 40rem) {
  .plot { height: 12rem }
  .segmented { margin-inline-start: 0 }
  .crowded .month:not(.quarter) .name { visibility: hidden }
}

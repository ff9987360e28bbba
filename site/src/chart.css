figure { margin: 0; padding: 1rem 0 0 4rem; direction: ltr }
svg { display: block; width: 100%; height: var(--chart-height, 17rem); overflow: visible }
figcaption { margin-top: 2.25rem; color: var(--muted-foreground); font-size: 0.8rem; text-align: center }
text { fill: var(--muted-foreground); font-size: 0.8rem }
.score { text-anchor: end; dominant-baseline: middle }
.age { fill: var(--foreground); text-anchor: middle }
.rule { stroke: var(--border) }
.marked { fill: var(--secondary) }

.trace { transition: opacity 150ms }
.trace line { stroke: currentColor; stroke-width: 2.5; stroke-linecap: round }
.trace circle { fill: currentColor; stroke: var(--card); stroke-width: 1.5 }
.trace .ring { fill: none; stroke: var(--destructive); stroke-width: 2 }
.trace .dagger { fill: var(--destructive); font-size: 1rem; font-weight: 700 }
.trace.dashed line { stroke-dasharray: 6 6 }
.trace.faint { opacity: 0.35 }
.trace.faint line { stroke-width: 1.25 }
.trace.faded { opacity: 0.12 }

.segmented { justify-self: start; align-self: start }

.swatch { display: inline-block; flex: none; width: 1rem; border-top: 4px solid; vertical-align: middle }
.swatch.dashed { border-top-style: dotted }
.legend { display: flex; flex-wrap: wrap; gap: 0.25rem 1rem; margin: 0; padding: 0; font-size: 0.85rem; list-style: none }
.legend li { display: flex; align-items: center; gap: 0.4rem; margin: 0; cursor: default }

/* The glazes of Fez. */
.color-0 { color: light-dark(#1d4e89, #7fb0ee) }
.color-1 { color: light-dark(#c4552b, #f0905f) }
.color-2 { color: light-dark(#1f8a70, #55c9a8) }
.color-3 { color: light-dark(#b8860b, #e8c066) }
.color-4 { color: light-dark(#7d3c8c, #cf95dd) }
.color-5 { color: light-dark(#2f9bc4, #8adcf5) }
.color-6 { color: light-dark(#3d352c, #d8cfc0) }
.color-7 { color: light-dark(#c94f7c, #f59bbb) }

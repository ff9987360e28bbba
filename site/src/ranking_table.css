.place { display: flex; align-items: center; justify-content: space-between; gap: 0.4rem; font: 600 1.5rem / 1 var(--font-heading); font-variant-numeric: lining-nums }
.place > span { white-space: nowrap }
.name { font-weight: 600 }
.average { font-size: 1.15rem; font-weight: 600; font-variant-numeric: tabular-nums }
.few { color: var(--warning) }
.missed { white-space: nowrap }
.unranked h3 { margin-bottom: 0.4rem; color: var(--muted-foreground); font: 400 0.9rem var(--font-sans); letter-spacing: 0 }
.unranked ul { display: flex; flex-wrap: wrap; gap: 0.5rem 1.5rem; margin: 0; padding: 0; list-style: none }
.unranked li { margin: 0 }

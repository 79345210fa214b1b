.panel { display: grid; grid-template-columns: minmax(0, 1fr); gap: 0.5rem }
.panel > * { margin: 0 }
.panel header { display: flex; gap: 0.75rem; align-items: center }
.panel header .crop-picture { width: 2.5rem; height: 2.5rem }
.panel header div { display: grid; gap: 0.1rem; flex: 1; min-width: 0 }
.panel h2 { margin: 0; font-size: 1.45rem; line-height: 1.1; overflow-wrap: anywhere }
.panel small { color: var(--muted-foreground) }

.facts { display: grid; grid-template-columns: auto 1fr; gap: 0.1rem 0.75rem; margin: 0; font-size: 0.82rem }
.facts dt { color: var(--muted-foreground); font-weight: 400 }
.facts dd { margin: 0 }

.add-to-plan { display: flex; gap: 0.75rem; align-items: center; font-size: 0.82rem }
.add-to-plan > button { flex: none }

/* The labels are a list that lies under the chart, with a gap down its middle for the rows. */
.years { --row: 0.95rem; --left: 2.2rem; --right: 6.9rem; position: relative; padding: 0 var(--right) 0 var(--left); font-size: 0.72rem }
.years.southern { --left: 3.3rem }
.year-labels { position: absolute; inset: 1.7rem 0 auto; margin: 0; padding: 0; list-style: none; color: var(--muted-foreground) }
.year-labels li { display: flex; justify-content: space-between; height: var(--row); margin: 0; line-height: var(--row) }
.year-labels span + span { width: calc(var(--right) - 0.5rem); white-space: nowrap }
.year-labels [data-fate] span + span { color: var(--ink) }
.year-labels [data-fate$=frost] span + span { color: var(--fate); font-weight: 700 }

.year-row { position: relative; height: var(--row) }
.year-row .layer { top: 1px; height: calc(100% - 2px) }
.year-row.left-out { background: repeating-linear-gradient(135deg, var(--rule) 0 1px, transparent 1px 5px) }
.year-row .dots { stroke-width: 7 }
.killing-nights { fill: var(--frost-pale) }
.gaps { fill: var(--stunted) }
.wedge { fill: var(--stunted) }
.wedge[data-fate=ripe] { fill: color-mix(in srgb, var(--leaf) 70%, transparent) }

.odds { position: relative; height: 2.4rem; margin-top: 0.6rem }
.odds-label { position: absolute; right: 0; bottom: 1.5rem; width: calc(var(--right) - 0.5rem); line-height: 1.25; color: var(--muted-foreground) }
.all-days { fill: var(--leaf-pale) }
.demanded { stroke: var(--ink); stroke-width: 1; stroke-dasharray: 3 3 }
.years .month-names { font-size: 0.62rem; line-height: 1.25rem }

.panel > button { justify-self: start }

@media (max-width: 30rem) {
  .years .month-names span:nth-child(even) { visibility: hidden }
}

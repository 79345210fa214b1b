.plan { display: grid; grid-template-columns: minmax(0, 1fr); gap: 1.25rem; outline: none }
.plan .controls { position: static; align-items: center; padding-block: 0.75rem }
.plan .headline { font-size: 1.6rem; line-height: 1.2 }
.plan h2 { margin: 0; font-size: 1.25rem }
.plan-sowings .legend { margin-top: 0.5rem }
.plan-sowings header, .jobs h2, .setbacks h2 { display: flex; align-items: center; justify-content: space-between; min-height: 2.25rem; margin-bottom: 0.5rem }

.sowings { margin: 0; padding: 0; --row-background: var(--sheet); background: var(--sheet); border: 1px solid var(--rule); border-radius: 0.75rem }
.sowings td { padding: 0.55rem 0.5rem }
.sowings th { padding-inline: 0.5rem }
.sowings button + button { margin-left: 0.4rem }
.sowings td.wrap { min-width: 7rem }
.sowings :is(th, td):first-child { padding-left: 0.9rem }
.sowings :is(th, td):last-child { padding-right: 0.9rem }
.sowings .name { display: block; width: auto; overflow-wrap: anywhere }
.sowings small { display: block; font-size: 0.75rem; color: var(--muted-foreground) }
.offer { margin-top: 0.3rem }
.sowings .badge { margin-left: 0.5rem }
.sowings .pips { margin-left: 0 }
.sowings .none { color: var(--muted-foreground) }

.setbacks dl { display: grid; grid-template-columns: auto minmax(0, 1fr); gap: 0; margin: 0 }
.setbacks dl div { display: grid; grid-column: 1 / -1; grid-template-columns: subgrid; gap: 0.2rem 1rem; padding: 0.5rem 0; border-top: 1px solid var(--rule) }
.setbacks dt { font-weight: 600; color: var(--ink) }
.setbacks dd { grid-column: 2; margin: 0; overflow-wrap: anywhere }

.jobs ol { margin: 0; padding: 0 0.9rem; list-style: none; background: var(--sheet); border: 1px solid var(--rule); border-radius: 0.75rem }
.jobs li { display: grid; grid-template-columns: 4.25rem auto minmax(0, 1fr); gap: 0.6rem; align-items: center; margin: 0; padding: 0.45rem 0; overflow-wrap: anywhere }
.jobs li + li { border-top: 1px solid var(--rule) }
.jobs .crop-picture { width: 1.3rem; height: 1.3rem }
.jobs small { display: block; font-size: 0.75rem; color: var(--muted-foreground) }
.job-date { font-weight: 600 }

/* The jobs go beside the sowings where there's room. */
@media (min-width: 72.01rem) {
  .plan:has(.jobs) { grid-template-columns: minmax(0, 1fr) clamp(21rem, 28vw, 26rem); grid-template-rows: auto auto 1fr; column-gap: 1.5rem }
  .plan .controls { grid-column: 1 / -1 }
  .jobs { grid-area: 2 / 2 / span 2 }
}

/* On a phone, each sowing is folded into three lines, as the catalog's rows are into two. */
@media (max-width: 48rem) {
  .plan .controls { gap: 0.5rem }
  .plan .headline { font-size: 1.2rem }
  .sowings :is(table, tbody) { display: block; min-width: 0 }
  .sowings thead { display: none }
  .sowings tr { display: grid; grid-template-columns: minmax(0, 1fr) auto; grid-template-areas: "name buttons" "when count" "when harvest"; grid-template-rows: auto auto 1fr; gap: 0.3rem 0.75rem; padding: 0.6rem 0.75rem }
  .sowings tr + tr { border-top: 1px solid var(--rule) }
  .sowings tr :is(th, td):nth-child(n) { display: block; width: auto; min-width: 0; max-width: none; height: auto; padding: 0; border: 0; box-shadow: none; white-space: normal }
  .sowings td:nth-child(2) { grid-area: when }
  .sowings td:nth-child(3) { grid-area: count; text-align: right }
  .sowings td:nth-child(4) { grid-area: harvest; text-align: right }
  .sowings td:nth-child(5) { grid-area: buttons; text-align: right }
  .sowings .pips { margin-left: auto }
}

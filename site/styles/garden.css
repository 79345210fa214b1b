.garden { display: grid; grid-template-columns: minmax(0, 1fr); gap: 1.25rem; outline: none }
.garden .planner { position: static; align-items: center; padding-block: 0.75rem }
.garden .headline { font-size: 1.6rem; line-height: 1.2 }
.garden h2 { font-size: 1.25rem }
.garden-sowings header, .jobs h2, .setbacks h2 { display: flex; align-items: center; justify-content: space-between; min-height: 2.25rem; margin-bottom: 0.5rem }

.sowings { margin: 0; padding: 0; --row-background: var(--sheet); background: var(--sheet); border: 1px solid var(--rule); border-radius: 0.75rem }
.sowings td { padding-block: 0.55rem }
.sowings :is(th, td):first-child { padding-left: 0.9rem }
.sowings :is(th, td):last-child { padding-right: 0.9rem }
.sowings .name { display: block }
.sowings small { display: block; font-size: 0.75rem; color: var(--muted-foreground) }
.offer { margin-top: 0.3rem; white-space: normal }
.sowings .badge { margin-left: 0.5rem }
.sowings .pips { margin-left: 0 }
.sowings .none { color: var(--muted-foreground) }

.setbacks dl { display: grid; grid-template-columns: auto minmax(0, 1fr); gap: 0; margin: 0 }
.setbacks dl div { display: grid; grid-column: 1 / -1; grid-template-columns: subgrid; gap: 0.2rem 1rem; padding: 0.5rem 0; border-top: 1px solid var(--rule) }
.setbacks dt { font-weight: 600; color: var(--ink) }
.setbacks dd { grid-column: 2; margin: 0; overflow-wrap: anywhere }

.jobs ol { margin: 0; padding: 0 0.9rem; list-style: none; background: var(--sheet); border: 1px solid var(--rule); border-radius: 0.75rem }
.jobs li { display: grid; grid-template-columns: 4.25rem auto minmax(0, 1fr); gap: 0.6rem; align-items: center; margin: 0; padding: 0.45rem 0; overflow-wrap: anywhere }
.jobs li + li { border-top: 1px solid var(--rule) }
.jobs .crop-picture { width: 1.3rem; height: 1.3rem }
.jobs small { color: var(--muted-foreground) }
.job-date { font-weight: 600 }

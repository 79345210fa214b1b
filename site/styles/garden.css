.garden { display: grid; grid-template-columns: minmax(0, 1fr); gap: 1.25rem; outline: none }
.garden .planner { position: static; align-items: center; padding-block: 0.75rem }
.garden .headline { font-size: 1.6rem; line-height: 1.2 }
.garden section > h2 { margin-bottom: 0.5rem; font-size: 1.25rem }

.sowings { margin: 0; padding: 0; --row-background: var(--sheet); background: var(--sheet); border: 1px solid var(--rule); border-radius: 0.75rem }
.sowings td { padding-block: 0.55rem }
.sowings :is(th, td):first-child { padding-left: 0.9rem }
.sowings :is(th, td):last-child { padding-right: 0.9rem }
.sowings .name { display: block }
.sowings small { display: block; font-size: 0.75rem; color: var(--muted-foreground) }
.offer { margin-top: 0.3rem; white-space: normal }
.sowings .badge { margin-left: 0.5rem }
.sowings .pips { margin-left: 0 }
.sowings .none { color: var(--muted-foreground) }

.setbacks dl { display: grid; grid-template-columns: auto minmax(0, 1fr); gap: 0; margin: 0 }
.setbacks dl div { display: grid; grid-column: 1 / -1; grid-template-columns: subgrid; gap: 0.2rem 1rem; padding: 0.5rem 0; border-top: 1px solid var(--rule) }
.setbacks dt { font-weight: 600; color: var(--ink) }
.setbacks dd { grid-column: 2; margin: 0; overflow-wrap: anywhere }

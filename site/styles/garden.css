.garden { display: grid; grid-template-columns: minmax(0, 1fr); gap: 1.25rem; outline: none }
.garden .planner { position: static }
.garden section > h2 { margin-bottom: 0.5rem; font-size: 1.25rem }

.sowings { margin: 0; padding: 0; --row-background: var(--sheet); background: var(--sheet); border: 1px solid var(--rule); border-radius: 0.75rem }
.sowings td { padding-block: 0.55rem }
.sowings :is(th, td):first-child { padding-left: 0.9rem }
.sowings :is(th, td):last-child { padding-right: 0.9rem }
.sowings .name { display: block }
.sowings small { display: block; font-size: 0.75rem; color: var(--muted-foreground) }
.sowings .badge { margin-left: 0.5rem }
.sowings .pips { margin-left: 0 }
.sowings .none { color: var(--muted-foreground) }

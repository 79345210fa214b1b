/* The controls stay in view, so that the date can be dragged from anywhere in the catalog. */
.controls {
  position: sticky;
  top: 0;
  z-index: 5;
  display: grid;
  grid-template-columns: minmax(0, 1fr) 15rem;
  gap: 0.25rem 2rem;
  padding: 0.75rem 1.5rem 0.5rem;
  background: var(--sheet);
  border: 1px solid var(--rule);
  border-radius: 0.75rem;
  box-shadow: 0 6px 16px -10px #0004;
}

.sowing-top { display: flex; flex-wrap: wrap; gap: 0 1rem; align-items: baseline; justify-content: space-between }
.headline { font-size: 1.35rem; font-weight: 400 }
.headline strong, .demand strong { color: var(--primary-text); font-weight: 700 }
.controls .plot { height: 4.5rem }

.demand { display: grid; align-content: center; gap: 0.25rem }
.demand strong { display: block; font: 700 1.6rem/1.2 var(--font-heading) }
.demand input { width: 100% }
.demand-ends { display: flex; justify-content: space-between; font-size: 0.75rem; color: var(--muted-foreground) }

@media (max-width: 48rem) {
  .controls { grid-template-columns: minmax(0, 1fr); padding: 0.5rem 1rem }
  .headline { font-size: 1.1rem }
  .controls .plot { height: 2.75rem }
  .demand { grid-template-columns: auto minmax(5rem, 1fr); gap: 1rem; align-items: center; font-size: 0.8rem }
  .demand strong { font-size: 1.1rem }
  .demand-ends { display: none }
}

@media (max-height: 36rem) {
  .controls { position: static }
}

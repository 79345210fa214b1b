/* A chart is a stack of stretched layers, so its lines mustn't stretch with it. */
.plot { position: relative }
.layer { position: absolute; inset: 0; width: 100%; height: 100%; overflow: visible }
.layer * { vector-effect: non-scaling-stroke }

.month-lines { stroke: var(--rule); stroke-width: 1 }
.month-names { display: flex; border-top: 1px solid var(--stunted); font-size: 0.72rem; line-height: 1.7; color: var(--muted-foreground) }
.month-names span { flex-basis: 0; min-width: 0; text-align: center }

.scrubber { position: relative; padding-top: 1.7rem; cursor: ew-resize; touch-action: pan-y; user-select: none; outline: none }
.sowing-line { position: absolute; top: 0.5rem; bottom: 1.25rem; width: 2px; margin-left: -1px; background: var(--ink) }

.handle {
  position: absolute;
  top: -0.4rem;
  left: 50%;
  translate: -50%;
  padding: 0 0.5rem;
  border-radius: 1rem;
  background: var(--ink);
  color: var(--sheet);
  font-size: 0.8rem;
  font-weight: 600;
  line-height: 1.45rem;
  white-space: nowrap;
  cursor: grab;
}

.handle::before { content: "‹ "; opacity: 0.7 }
.handle::after { content: " ›"; opacity: 0.7 }
.dragging .handle { cursor: grabbing }
.scrubber:focus-visible .handle { outline: 2px solid var(--leaf); outline-offset: 2px }

.frost-hills { fill: var(--frost-pale) }
.green-hill { fill: color-mix(in srgb, var(--leaf) 55%, transparent); stroke: var(--leaf); stroke-width: 1 }

.legend { display: flex; flex-wrap: wrap; gap: 0 0.9rem; margin: 0; padding: 0; list-style: none; font-size: 0.75rem; color: var(--muted-foreground) }
.legend li { display: flex; gap: 0.35rem; align-items: center; margin: 0 }
.swatch { width: 0.7rem; height: 0.7rem; border-radius: 2px; background: var(--fate) }
.swatch.dot { width: 0.5rem; height: 0.5rem; border-radius: 50% }
.swatch.pale-leaf { background: var(--leaf-pale) }
.swatch.frost { background: var(--frost-pale) }
.swatch.leaf { background: color-mix(in srgb, var(--leaf) 55%, transparent) }

/* A dot is a line of no length with round ends, which stays round however the layer is stretched. */
.dots { stroke: var(--fate); stroke-width: 5; stroke-linecap: round }

[data-fate=ripe] { --fate: var(--ripe) }
[data-fate=late_frost] { --fate: var(--late-frost) }
[data-fate=early_frost] { --fate: var(--frost) }
[data-fate=too_cool] { --fate: var(--stunted) }

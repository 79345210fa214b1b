.catalog { min-width: 0 }
.catalog-top { display: flex; flex-wrap: wrap; gap: 0.5rem; align-items: center; margin-bottom: 0.6rem }
.catalog-top [role=tablist] { margin-right: auto }
.catalog-top input[type=search] { width: 8.5rem }
.catalog-bottom { display: flex; flex-wrap: wrap; gap: 0.5rem; align-items: center; justify-content: space-between; margin-top: 0.75rem }
.catalog [role=tabpanel] { padding: 0; margin: 0 }

.varieties { margin: 0; padding: 0; --row-background: var(--sheet); background: var(--sheet); border: 1px solid var(--rule); border-radius: 0.75rem }
.varieties td { padding-block: 0.45rem }
.varieties :is(th, td):first-child { padding-left: 0.9rem }
.varieties :is(th, td):last-child { padding-right: 0.9rem }
.varieties td.year { width: 100%; min-width: 18rem }

/* On a phone, each row's chart goes on a line of its own. */
@media (max-width: 48rem) {
  .catalog-top [role=tablist] { width: 100% }
  .catalog-top input[type=search] { width: 6.5rem }
  .varieties :is(table, thead, tbody) { display: block; min-width: 0 }
  .varieties tr { display: grid; grid-template-columns: minmax(0, 1fr) auto; padding: 0.5rem 0.75rem; border-bottom: 1px solid var(--rule) }
  .varieties tr :is(th, td):nth-child(n) { display: block; height: auto; padding: 0; border: 0; box-shadow: none; white-space: normal }
  .varieties tr :is(th, td):last-child { grid-column: 1 / -1; width: auto; min-width: 0; padding-top: 0.35rem }
  .varieties thead tr { display: flex; gap: 0.5rem; justify-content: space-between; padding-block: 0.25rem }
  .varieties thead tr th:last-child { padding-top: 0 }
}

.variety { display: flex; gap: 0.65rem; align-items: center }
.variety .name { width: max-content; max-width: 11rem; white-space: normal; overflow-wrap: break-word; text-align: left; font: 700 1.05rem/1.25 var(--font-heading) }
.variety small { display: block; font-size: 0.75rem; font-weight: 400; color: var(--muted-foreground) }

.count { font-weight: 600 }
.pips { display: block; width: 5.5rem; height: 0.55rem; margin: 0.2rem 0 0 auto }
.pips path { fill: var(--fate) }
.pips [data-fate=ripe] { fill: var(--leaf-pale) }

.strip { height: 1.15rem }
.initials { display: flex; height: 100%; font-size: 0.6rem; line-height: 1.15rem; color: var(--stunted); text-align: center }
.initials span { flex-basis: 0 }
.initials span::before { content: attr(data-initial) }
.initials span:nth-child(odd) { background: var(--paper) }
.window { fill: var(--leaf) }
.spread { fill: var(--ripe-pale) }
.sown { stroke: var(--ink); stroke-width: 1.5 }

.dates { display: flex; gap: 1rem; justify-content: space-between; margin-top: 0.15rem; font-size: 0.75rem }
.window-text { color: var(--primary-text) }
.harvest-text { color: var(--ripe-text) }
.dates .none { color: var(--muted-foreground) }

.crop-picture { flex: none; width: 1.9rem; height: 1.9rem; overflow: visible }
.crop-picture .body { fill: var(--crop) }
.crop-picture .greens { fill: none; stroke: #3f7a33; stroke-width: 1.7; stroke-linecap: round; stroke-linejoin: round }
[data-crop=tomato] { --crop: #dd4a32 }
[data-crop=pepper] { --crop: #ee8a22 }
[data-crop=corn] { --crop: #efc43c }
[data-crop=squash] { --crop: #e5a95f }
[data-crop=melon] { --crop: #ee6a6e }
[data-crop=cucumber] { --crop: #6aa956 }
[data-crop=bean] { --crop: #86b84c }
[data-crop=potato] { --crop: #c79d68 }
[data-crop=carrot] { --crop: #ef7d26 }
[data-crop=beet] { --crop: #a3305f }
[data-crop=cabbage] { --crop: #b0d39a }
[data-crop=pea] { --crop: #a9d266 }

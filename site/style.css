@import "stet/look";
@import "./styles/controls.css";
@import "./styles/charts.css";
@import "./styles/catalog.css";
@import "./styles/panel.css";
@import "./styles/plan.css";
@import "./styles/dialogs.css";

@palette { color: #3d6b35; gray: warm }

/* Green is for growing, orange for a harvest and blue for frost, all over the page. */
:root {
  --font-heading: "Iowan Old Style", "Palatino Linotype", Palatino, Georgia, "Liberation Serif", serif;
  --paper: light-dark(#f7f3e8, #171913);
  --sheet: light-dark(#fffdf8, #20231b);
  --rule: light-dark(#e2dbc8, #373b2f);
  --ink: light-dark(#2b2a20, #f0ecdd);
  --leaf: light-dark(#4d8a3c, #7fb96a);
  --leaf-pale: light-dark(#c3ddab, #3d5a30);
  --ripe: light-dark(#d9601c, #f59250);
  --ripe-text: light-dark(#a8440c, #f7a56d);
  --ripe-pale: light-dark(#f8d3ae, #6b4222);
  --frost: light-dark(#3a78b5, #86b9ea);
  --late-frost: light-dark(#7d5bb8, #b9a0ec);
  --frost-pale: light-dark(#cfe1f1, #2b4259);
  --stunted: light-dark(#a8a28d, #77796a);
}

html, body { background: var(--paper); color: var(--ink) }
/* Whatever gets the focus has to clear the controls. */
html { scroll-padding-top: 14rem }

h1, h2, h3 { font-family: var(--font-heading) }

.page { display: grid; grid-template-columns: minmax(0, 1fr); gap: 1rem; max-width: 90rem; margin: 0 auto; padding: 1.25rem 1.5rem 3rem }

.masthead { display: flex; flex-wrap: wrap; gap: 0.75rem 2rem; align-items: end; justify-content: space-between }
.masthead h1 { font-size: 2.1rem; line-height: 1.15; letter-spacing: -0.01em }
.source { display: grid; gap: 0.3rem }
.source select { flex: 1; width: 14.5rem; text-overflow: ellipsis }
.source p { margin: 0 }
.made-up { font-size: 0.8rem; font-weight: 600; color: var(--ripe-text) }
.coverage { font-size: 0.8rem; color: var(--muted-foreground) }

.screens [role=tab] { font: 700 1.15rem var(--font-heading) }
.screen { display: grid; grid-template-columns: minmax(0, 1fr); gap: 1rem; margin: 0; padding: 0 }

.shelves[hidden] { display: none }
.shelves { display: grid; grid-template-columns: minmax(0, 1fr) clamp(28rem, 39vw, 36rem); gap: 1rem; align-items: start }

/* The panel rides just under the controls. */
.beside {
  position: sticky;
  top: 12rem;
  max-height: calc(100dvh - 12.5rem);
  overflow: auto;
  padding: 1rem 1.25rem;
  background: var(--sheet);
  border: 1px solid var(--rule);
  border-radius: 0.75rem;
}

.method { display: grid; grid-template-columns: repeat(auto-fit, minmax(16rem, 1fr)); gap: 1.25rem 2.5rem; margin-top: 1.5rem; padding-top: 1.5rem; border-top: 1px solid var(--rule) }
.method h2 { font-size: 1.1rem }
.method p { margin-top: 0.3rem; color: var(--muted-foreground) }

/* Here the panel opens as a sheet. app.stet has the same width. */
@media (max-width: 72rem) {
  .shelves { grid-template-columns: minmax(0, 1fr) }
  .beside { display: none }
}

@media (max-width: 40rem) {
  .page { padding: 1rem 0.75rem 2rem }
  .masthead h1 { font-size: 1.75rem }
}

/* These repeat the names that she gives, which may have no spaces to break at. */
.preview, .toast { overflow-wrap: anywhere }

dialog h2 { font-size: 1.45rem }

.weather-dialog { width: min(36rem, 100vw - 1.5rem); max-width: none }
.weather-dialog .drop-zone { padding: 1rem }
.weather-dialog textarea { field-sizing: fixed; height: 5rem; font-family: ui-monospace, monospace; font-size: 0.8rem }

.preview { --gap: 0.6rem; padding: 0.9rem; border: 1px solid var(--rule); border-radius: 0.5rem; background: var(--paper) }
.preview select { width: auto }
.preview button { height: auto; padding-block: 0.35rem; white-space: normal }
.addition, .correction, .replacement { --gap: 0.6rem }
/* Where she has several choices, each has a line above it. */
.addition, .addition ~ :is(.correction, .replacement) { padding-top: 0.6rem; border-top: 1px solid var(--rule) }
.remarks { margin: 0; padding-left: 1.1rem; font-size: 0.85rem; color: var(--muted-foreground) }

.variety-dialog, .sowing-dialog { width: min(26rem, 100vw - 1.5rem) }
.sowing-dialog h2 { overflow-wrap: anywhere }
.sowing-dialog select { flex: 1; width: auto }

.panel-sheet { max-height: 94dvh; padding: 1rem max(1rem, 50vw - 22rem); background: var(--sheet) }
.panel-sheet > button { width: 100%; margin-top: 0.75rem }

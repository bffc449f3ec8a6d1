dialog.build-sheet { width: min(54rem, 100vw - 1rem); max-width: none }
.build-sheet > header { display: flex; flex-wrap: wrap; align-items: start; gap: .5rem }
.build-sheet hgroup { flex: 1; overflow-wrap: anywhere }
.build-sheet .drawing { width: 100%; max-height: 42rem }
.build-sheet h3 { font-size: 1rem; break-after: avoid }
.outstanding, .doubted { display: grid; grid-template-columns: minmax(6rem, 1fr) 4fr; gap: .75rem; align-items: start; line-height: 1.35; margin-block: .3rem }
.build-sheet h4 { margin: 1rem 0 .25rem; font-size: .95rem; overflow-wrap: anywhere; break-after: avoid }
.outstanding > div, .doubted > div { display: grid; gap: .25rem }
.outstanding .warnings, .doubted .hints { margin: 0 }
.build-sheet .receipt + p { margin-top: .75rem }
.edge-length, .edge-tag { fill: #33200c; font-size: .75em; font-weight: 600; text-anchor: middle; dominant-baseline: central }
.edge-tag { font-weight: 750; stroke: #fffdf7; stroke-width: .35em; paint-order: stroke }
.cuts { display: grid; grid-template-columns: repeat(auto-fill, minmax(7.5rem, 1fr)); gap: .15rem .5rem; margin: 0; font-size: .9rem }
.cuts div { display: flex; align-items: baseline; gap: .5rem }
.cuts dt { min-width: 1em; margin: 0; font-weight: 700 }
.cuts dd { margin: 0 }

@media print {
  /* The planner's own layout rules would otherwise keep it on the paper, under the sheet. */
  .planner:has(.build-sheet) > main, .top:has(.build-sheet) > :not(.build-sheet) { display: none }
  .build-sheet > header button { display: none }
  .build-sheet .receipt { break-inside: avoid }
}

.thumbnail { flex: none; width: 2.4rem; height: 2.4rem; padding: 2px; border-radius: .5rem; background: light-dark(#cfe6b4, #4a7040) }

.checklist, .warnings, .hints { list-style: none; margin: 0; padding: 0 }
.checklist > li { margin: 0; padding: .6rem 0; border-bottom: 1px solid var(--border) }
.checklist.parts { margin: .4rem 0 0 1.15rem; padding-inline-start: .8rem; border-inline-start: 2px solid var(--border) }
.checklist.parts > li { padding: .3rem 0; border: none }
.parts .thumbnail { width: 1.9rem; height: 1.9rem }
.part-name { font-size: .87rem; font-weight: 600; line-height: 1.35; overflow-wrap: anywhere }
.item-row { display: flex; align-items: center; gap: .7rem; width: 100%; text-align: start }
.item-row > span:not(.badge) { flex: 1; display: grid; line-height: 1.3; overflow-wrap: anywhere }

.warnings, .hints { display: grid; gap: .35rem; margin-top: .45rem; font-size: .87rem; line-height: 1.35 }
.warnings li, .hints li { display: flex; gap: .5rem; margin: 0; overflow-wrap: anywhere }
.warnings svg, .hints svg { flex: none; margin-top: .12rem }
.warnings svg { color: var(--trouble) }
.hints { font-style: italic }

.panel { flex: 1; min-height: 0; overflow-y: auto; padding: .6rem 1rem 1.5rem }
.panel h2 { margin: 1rem 0 0; font-size: .78rem; letter-spacing: .05em; text-transform: uppercase; color: var(--muted-foreground) }
.form { display: grid; align-content: start; outline: none; gap: .6rem }
.to-mend { display: grid; gap: .6rem; padding: .7rem 1rem; border-top: 1px solid var(--border); background: var(--trouble-background) }
.to-mend .found { display: grid; gap: .35rem; max-height: 24dvh; overflow-y: auto }
.to-mend .warnings { margin: 0 }
.playset-fields { display: grid; gap: .6rem; padding: .6rem; border: 1px solid var(--border); border-radius: var(--radius) }
.form h2 { margin-top: .5rem }
.actions { display: flex; align-items: center; justify-content: space-between; gap: .25rem }
.pair { display: grid; grid-template-columns: repeat(auto-fit, minmax(8.5rem, 1fr)); gap: .6rem .75rem; align-items: start }
.field { display: grid; gap: .2rem }
.field input { width: 100% }
input.lacking { border-color: var(--trouble); background: var(--trouble-background) }
input.doubtful { border-color: light-dark(#a86400, #f5c06b); background: light-dark(#fff6df, #3a2e14) }

aside [role=tablist] { flex: none; padding-inline: 1rem }
aside [role=tabpanel] { display: flex; flex-direction: column; flex: 1; min-height: 0; margin: 0; padding: 0 }
.form .alert { margin: 0 }
.form .segmented { display: flex; width: 100% }
.form .segmented button { flex: 1; padding-inline: .3rem }

.receipt { list-style: none; margin: 0; padding: 0 }
.receipt li { display: grid; grid-template-columns: 1fr auto; gap: .1rem 1rem; margin: 0; padding: .55rem 0; border-bottom: 1px solid var(--border) }
.receipt small { grid-column: 1 / -1; color: var(--muted-foreground) }
.covered, .already-down { overflow-wrap: anywhere }
.layer { display: flex; align-items: center; gap: .4rem }
.mulch-swatch { width: .85rem; height: .85rem; border-radius: 3px; background: var(--mulch); print-color-adjust: exact }

.totals { display: grid; flex: none; grid-template-columns: repeat(auto-fit, minmax(8.5rem, 1fr)); gap: .5rem; margin: 0 }
.totals div { padding: .35rem .8rem; border: 1px solid var(--border); border-radius: var(--radius); background: var(--card) }
.totals dt { margin: 0; font-size: .78rem; font-weight: 400; color: var(--muted-foreground) }
.totals dd { margin: 0; font-size: 1.15rem; font-weight: 650; line-height: 1.25; font-variant-numeric: tabular-nums }

.welcome { display: grid; justify-items: start; gap: .5rem; margin: .3rem 0; padding: .7rem .8rem; border-radius: var(--radius); font-size: .9rem; background: light-dark(#e9f4df, #1f3220) }
.welcome p { margin: 0 }
.caveat { display: block; margin-top: .5rem }

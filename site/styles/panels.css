.thumbnail { flex: none; width: 2.4rem; height: 2.4rem; padding: 2px; border-radius: .5rem; background: light-dark(#cfe6b4, #4a7040) }

.checklist, .warnings { list-style: none; margin: 0; padding: 0 }
.checklist > li { margin: 0; padding: .6rem 0; border-bottom: 1px solid var(--border) }
.item-row { display: flex; align-items: center; gap: .7rem; width: 100%; text-align: start }
.item-row > span:not(.badge) { flex: 1; display: grid; line-height: 1.3; overflow-wrap: anywhere }

.warnings { display: grid; gap: .35rem; margin-top: .45rem; font-size: .87rem; line-height: 1.35 }
.warnings li { display: flex; gap: .5rem; margin: 0; overflow-wrap: anywhere }
.warnings svg { flex: none; margin-top: .12rem; color: light-dark(#c01818, #ff9a8f) }

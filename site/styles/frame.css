/* On a wide screen the planner fills the window, and only the panels scroll. */
.planner { display: grid; grid-template-rows: auto minmax(0, 1fr); height: 100dvh }
.planner > main { display: grid; grid-template-columns: auto minmax(0, 1fr) 23rem }

.top { display: flex; flex-wrap: wrap; align-items: center; gap: .5rem 1rem; padding: .55rem 1rem; border-bottom: 1px solid var(--border); background: var(--card) }
.top h1 { display: flex; align-items: center; gap: .5rem; margin: 0; font-size: 1.15rem }
.top h1 svg { width: 1.9rem; height: 1.9rem; padding: .3rem; border-radius: .5rem; color: var(--primary-foreground); background: var(--primary) }
.toolbar { display: flex; align-items: center; gap: .25rem; margin-inline-start: auto }

.verdict { margin: 0; padding: .25rem .8rem; border-radius: 1rem; font-weight: 600; font-size: .9rem; background: var(--muted) }
.verdict.failing { color: light-dark(#a11616, #ffb4ab); background: light-dark(#fde7e4, #4d1b17) }
.verdict.passing { color: light-dark(#14622f, #a5e8ba); background: light-dark(#dcf3e1, #173d24) }

.toy-box { display: flex; flex-direction: column; gap: 1rem; padding: .75rem .5rem; overflow: auto; border-right: 1px solid var(--border); background: var(--card) }
.shelf { display: grid; grid-template-columns: repeat(2, 4.5rem); gap: .15rem 0 }
.shelf > small { grid-column: 1 / -1; margin: 0 .5rem .15rem; font-weight: 600 }
.shelf button { display: grid; justify-items: center; gap: .15rem; padding: .3rem 0; border-radius: var(--radius); font-size: .75rem; white-space: nowrap }
.shelf button:hover { background: var(--muted) }
.shelf .thumbnail { width: 3rem; height: 3rem }

.workspace { display: flex; flex-direction: column; gap: .5rem; min-height: 0; padding: .4rem .75rem .75rem; background: light-dark(#f4f2e8, #161a15) }

/* The drawing is as large as fits, with no spare room inside it, since the zoom goes by its box. */
.stage { flex: 1; min-height: 0; container-type: size }
.stage .map { width: min(100cqw, 100cqh * var(--aspect)); height: auto; margin-inline: auto }

aside { display: flex; flex-direction: column; min-height: 0; border-left: 1px solid var(--border); background: var(--card) }

/* On a narrow screen the parts are stacked, and the page scrolls. */
@media (max-width: 62rem) {
  .planner, .planner > main { display: block; height: auto }
  .toy-box { flex-direction: row; gap: .25rem; padding: .4rem; border-right: none }
  .shelf { grid-template-columns: repeat(var(--count), 4.2rem) }
  .shelf .thumbnail { width: 2.4rem; height: 2.4rem }
  .workspace { padding: .25rem .5rem .5rem }
  .stage { flex: none; height: min(70dvh, 100vw / var(--aspect) + 4rem) }
  aside { border-left: none; border-top: 1px solid var(--border) }
  .to-mend { position: sticky; bottom: 0 }
}

@media (max-width: 30rem) {
  .top { gap: .4rem; padding: .5rem }
  .top h1 { font-size: .95rem }
  .top h1 svg { display: none }
  .toolbar { gap: 0 }
  .verdict { order: 1; flex-basis: 100%; text-align: center }
}

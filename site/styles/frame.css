/* On a wide screen the planner fills the window, and only the side panel scrolls. */
.planner { display: grid; grid-template-rows: auto minmax(0, 1fr); height: 100dvh }
.planner > main { display: grid; grid-template-columns: minmax(0, 1fr) 23.5rem }

.top { display: flex; flex-wrap: wrap; align-items: center; gap: .5rem 1rem; padding: .55rem 1rem; border-bottom: 1px solid var(--border); background: var(--card) }
.top h1 { display: flex; align-items: center; gap: .5rem; margin: 0; font-size: 1.15rem }
.top h1 svg { width: 1.9rem; height: 1.9rem; padding: .3rem; border-radius: .5rem; color: var(--primary-foreground); background: var(--primary) }

.toolbar { display: flex; align-items: center; gap: .25rem; margin-inline-start: auto }

.verdict { margin: 0; padding: .25rem .8rem; border-radius: 1rem; font-weight: 600; font-size: .9rem; background: var(--muted) }
.verdict.failing { color: light-dark(#a11616, #ffb4ab); background: light-dark(#fde7e4, #4d1b17) }
.verdict.passing { color: light-dark(#14622f, #a5e8ba); background: light-dark(#dcf3e1, #173d24) }

.workspace { display: flex; flex-direction: column; gap: .4rem; min-height: 0; padding: .6rem 1rem; background: light-dark(#f4f2e8, #161a15) }
.stage { flex: 1; min-height: 0; container-type: size }
.stage .map { width: min(100cqw, 100cqh * var(--aspect)); height: auto; margin-inline: auto }

aside { display: flex; flex-direction: column; min-height: 0; border-left: 1px solid var(--border); background: var(--card) }

@media (max-width: 56rem) {
  .planner { display: block; height: auto }
  .planner > main { display: block }
  .workspace { padding: .5rem }
  .stage { flex: none; height: min(70dvh, 100vw / var(--aspect) + 2rem) }
  aside { border-left: none; border-top: 1px solid var(--border) }
}

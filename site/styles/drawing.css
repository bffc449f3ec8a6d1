/* The plan's drawing. Its units are inches, and an em is the size of its lettering. */
.drawing { display: block; user-select: none; -webkit-user-select: none; stroke-linejoin: round }

.lawn { fill: light-dark(#b9dc94, #55804a) }
.grid { stroke: #fff; stroke-opacity: .3; stroke-width: .06em }
.boundary { fill: none; stroke: light-dark(#7a6247, #b39a7a); stroke-width: .35em }
.ruler { fill: var(--muted-foreground); font-size: .85em }

.bed, .mulch-swatch { --mulch: hsl(30 46% max(26%, 84% - var(--depth) * 2.6%)) }
.bed { fill: var(--mulch) }
.chips { fill: none }
.map .chips { fill: url(#chips) }
.chip { fill: none; stroke-width: 1.3; stroke-linecap: round }
.chip.dark { stroke: #4a2a1026 }
.chip.light { stroke: #fff3 }
.board { stroke: #6b4423; stroke-width: .6em; stroke-linecap: round }

.zone { fill: #fff2; stroke: #fff; stroke-width: .13em }
.zone.shareable { stroke-dasharray: .55em .4em }
.zone.arc { fill: #ffd23f66; stroke: #ffe27a }
.zone.run_out { fill: #5cc4ff66; stroke: #bfe8ff }
.drawing .lane { fill: #1f8fe070 }
.zone.unknown { stroke: #b45309; stroke-dasharray: .1em .35em; stroke-linecap: round }

.name {
  fill: #2a2118;
  stroke: #fffdf7;
  stroke-width: .3em;
  paint-order: stroke;
  font-weight: 650;
  text-anchor: middle;
  dominant-baseline: central;
  pointer-events: none;
}

.leader { stroke: #2a2118; stroke-width: .09em; stroke-linecap: round; pointer-events: none }
.leader.end { stroke-width: .35em }

/* The equipment, as seen from above. */
.art { stroke: #0005; stroke-width: .6; filter: drop-shadow(0 0 1.2px #0007) }
.art .red { color: #dd4a3a }
.art .yellow { color: #ffcb2e }
.art .blue { color: #2670cc }
.art .white { color: #f4f6f8 }
.art :is(.red, .yellow, .blue) { fill: currentColor }
.art .tube { fill: none; stroke: currentColor; stroke-width: 4; stroke-linecap: round }
.art .tube.thin { stroke-width: 2 }
.art .chain { stroke: #f4f6f8; stroke-width: 1 }
.art .tire { fill: none; stroke: #2c2c30 }
.art .underneath { fill: #0000000d; stroke: none }
.art .shine { fill: #fff5; stroke: none }
.art .leaves { fill: #2f7440 }
.art .clump { fill: #62ad5d; fill-opacity: .6; stroke: none }
.art .timber { fill: #b98a55 }
.art .rail { fill: #8a5a2b; stroke: #5b3a1c; stroke-width: 1.5 }
.art .joint { stroke: #5b3a1c; stroke-width: 6; stroke-linecap: round }
.art .roof { fill: #6b7785 }
.art .barred { fill: #e4e1da80; stroke: #57534e; stroke-width: 1.5 }
.art .hatch { stroke: #57534e; stroke-width: 1.5 }
.art:has(.hatch) { filter: none }
.art .sand { fill: #f5e3ae }
.art .gate { fill: #fffdf7; stroke: #5b3a1c; stroke-width: 1.2 }

/* What's wrong, and where. */
.clash, .run, .run-edge, .mark { pointer-events: none }
.clash { fill: #e5202070; stroke: #b91111; stroke-width: .18em }
.run-edge { stroke: #fffa; stroke-width: .42em; stroke-linecap: round }
.run { stroke: #d11a1a; stroke-width: .24em; stroke-dasharray: .5em .55em; stroke-linecap: round }
.mark circle { fill: #d11a1a; stroke: #fff; stroke-width: 1.6 }
.mark.passes circle { fill: #1d7a41 }
.mark path { fill: none; stroke: #fff; stroke-width: 2.2; stroke-linecap: round }

.legend { display: flex; flex-wrap: wrap; justify-content: center; gap: .25rem 1rem; margin: 0; padding: 0; font-size: .8rem; color: var(--muted-foreground) }
.legend li { display: flex; align-items: center; gap: .35rem; margin: 0 }
.swatch { width: 1.4rem; height: .95rem; border-radius: 4px; background: #c9a075; outline: 1.5px solid #fff; outline-offset: -3.5px }
.swatch.shared { outline-style: dashed }
.swatch.arc { background: #e3b654 }
.swatch.run-out { background: #8fb7cc }
.swatch.lane { background: #5ea5d5; outline: none }
.swatch.barred { background: repeating-linear-gradient(135deg, #57534e 0 1px, #e4e1da 1px 5px); outline: none }
.swatch.conflict { background: #de5245; outline: none }
.swatch.risky { height: 0; background: none; border-top: 3px dashed #d11a1a; border-radius: 0; outline: none }

/* Moving things. */
.movable { cursor: grab; outline: none; touch-action: none }
.map.dragging, .map.dragging .movable { cursor: grabbing }
.target { fill: transparent }
.movable:hover .target { fill: #fff3 }
.selection { fill: none; stroke: #1450d2; stroke-width: .2em; pointer-events: none }
.carried { fill: none; stroke: #1450d2; stroke-width: .12em; stroke-dasharray: .35em .3em; pointer-events: none }
.handle { fill: #fff; outline: none; cursor: alias; pointer-events: all; touch-action: none }

/* The drawing is small on a phone, so its lettering and its handle are made larger. */
@media (max-width: 36rem) {
  .map .ruler { font-size: 1.25em }
  .mark > * { scale: 1.5 }
  .handle { r: 1.3em }
}

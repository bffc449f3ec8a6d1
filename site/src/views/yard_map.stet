// The drawing that people work on.
import page
import viewport
import extra/zoomable { Zoomable }
import ../rules/item { Item }
import ../rules/polygon { Spot }
import ../rules/shape
import ../state/commands
import ../state/dragging { Framing, Grip }
import ../state/selection
import ../state/yard
import ./drawing
import ./trouble
import ../rules/pieces { Pieces }

live metrics = drawing.Metrics(yard.survey.layout)

// The drawing is small on a phone, so its names are made larger.
live name_scale = if viewport.width <= 576 { 1.6 } else { 1.0 }

// Measuring the lawn allows for any zoom.
fn framing() -> Framing? {
  lawn = try page.rect(".map .lawn")
  if lawn.width <= 0.0 { return none }
  Framing {
    corner: Spot { x: lawn.x, y: lawn.y },
    inches_per_pixel: F64(yard.current.width) / lawn.width,
  }
}

// The press stops here, or the frame would take it as the start of a pan.
fn grab(event: PointerEvent, at: Size, grip: Grip) {
  if event.button != 0 { return }
  event.stop_propagation()
  dragging.begin(at, grip, event, framing() else return)
}

pub view YardMap() {
  <div class="stage" style.--aspect={@metrics.width / @metrics.height}>
    <Zoomable label="Plan of the yard" fills={true}><Picture/></Zoomable>
  </div>
}

view Picture() {
  <svg
    class="drawing map"
    class.dragging={dragging.is_dragging}
    viewBox={@metrics.view_box()}
    font-size={@metrics.letter}
    on.pointermove={dragging.follow(event)}
    on.keydown={commands.press_on_drawing(event)}
    on.pointerup={dragging.finish(event.id)}
    on.pointercancel={dragging.cancel()}
    // A finger on an item mustn't scroll, which `touch-action` can't say of just part of an <svg>
    // in Chromium. Nor must it click on whatever has come under it by the time that it lifts.
    on.touchstart={if dragging.is_dragging { event.prevent_default() }}
  >
    <drawing.Textures/>
    <g role="presentation" on.click={selection.select(none)}>
      <drawing.Ground survey={yard.survey}/>
    </g>
    for at in drawing.stacking_order(yard.current.items) key at {
      <Movable item={yard.current.items[at]} at={at}/>
    }
    <trouble.Trouble survey={yard.survey}/>
    <drawing.Names survey={yard.survey} scale={@name_scale}/>
    <trouble.Marks survey={yard.survey}/>
    if selection.at is some(at) { <Selection item={yard.current.items[at]} at={at}/> }
  </svg>
}

view Movable(item: Item, at: Size) {
  <g
    id="item-{at}"
    class="movable"
    role="button"
    tabindex="0"
    aria-label={item.title()}
    aria-pressed={selection.at == at}
    on.focus={selection.select(at)}
    on.click={selection.select(at)}
    on.keydown.enter={selection.inspect(at)}
    on.pointerdown={grab(event, at, :body)}
    // Having both handlers makes it keep the pointer, even off the drawing. The moves bubble up to
    // the <svg>, which acts on them.
    on.pointermove={}
  >
    <drawing.Standing item={item}/>
    <g transform={drawing.placement(item)}><Bounds item={item} class="target"/></g>
  </g>
}

// A little larger than the item, so that even a thin fence is easy to take hold of.
view Bounds(item: Item, ...rect) {
  width = F64(item.width) + @metrics.letter
  length = if item.kind.is_round { width } else { F64(item.length) + @metrics.letter }
  rounding = if item.kind.is_round { width / 2.0 } else { @metrics.letter / 2.0 }
  <rect x={-width / 2.0} y={-length / 2.0} width={width} height={length} rx={rounding} .../>
}

view Selection(item: Item, at: Size) {
  top = -F64(if item.kind.is_round { item.width } else { item.length }) / 2.0
    - @metrics.letter / 2.0

  for part in yard.current.parts_of(at) key part {
    if part == at or selection.is_alone { continue }
    other = yard.current.items[part]
    <g class="carried" transform={drawing.placement(other)}><Bounds item={other}/></g>
  }
  <g class="selection" transform={drawing.placement(item)}>
    <Bounds item={item}/>
    if item.can_turn() {
      <path d="M0 {top}v{-@metrics.letter * 1.5}"/>
      <circle
        class="handle"
        tabindex="-1"
        cy={top - @metrics.letter * 2.2}
        r={@metrics.letter * 0.7}
        on.pointerdown={grab(event, at, :handle)}
        // This keeps the pointer, as it does in `Movable`.
        on.pointermove={}
      >
        <title>"Drag to turn"</title>
      </circle>
    }
  </g>
}

pub view Legend() {
  <ul class="legend" aria-label="Key to the drawing">
    <li><span class="swatch own"></span>"Clear space"</li>
    <li><span class="swatch shared"></span>"Shareable"</li>
    <li><span class="swatch arc"></span>"Swing arc"</li>
    <li><span class="swatch run-out"></span>"Slide run-out"</li>
    if yard.current.items.any(one => one.kind == :slide and one.playset is not none) {
      <li><span class="swatch lane"></span>"Slide lane"</li>
    }
    <li><span class="swatch barred"></span>"Off limits"</li>
    <li><span class="swatch conflict"></span>"Conflict"</li>
    <li><span class="swatch risky"></span>"Risky run"</li>
  </ul>
}

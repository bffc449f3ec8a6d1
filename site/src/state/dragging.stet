// Moving and turning the selected item with a mouse, a pen or a finger.
import ../rules/polygon { Spot }
import ../rules/shape
import ./edits
import ./focus
import ./saved
import ./selection
import ./yard

// A move is in steps of this many inches, from wherever the item began.
const snap = 3

pub type Grip = body | handle

// Where the yard's corner is in the window, and how large it's drawn.
pub data Framing { corner: Spot, inches_per_pixel: F64 }

fn Framing.spot_under(self, pixel: Spot) -> Spot { (pixel - @corner) * @inches_per_pixel }

// `origin` is where the pointer went down in the window. `center` and `framing` are as they were
// then, since the page may scroll or shift under a pointer that hasn't moved.
data Drag {
  at: Size,
  pointer: Int,
  grip: Grip,
  center: shape.Point,
  origin: Spot,
  framing: Framing,
  // Until the pointer has gone past its slack, the press is only a click or a tap.
  has_set_off: Bool = false,
}

var drag: Drag? = none

pub live is_dragging = @drag is not none

// A second finger is ignored until the first has let go.
pub fn begin(at: Size, grip: Grip, event: PointerEvent, framing: Framing) {
  if @drag is some(held) and held.pointer != event.id { return }
  center = yard.current.items[at].center()
  @drag = Drag { at, pointer: event.id, grip, center, origin: pixel_of(event), framing }

  // The item is selected when the focus reaches it, and not here. That lets a half-typed field
  // store its entry first, while its own item is still the selected one.
  focus.on_item_in_place(at)
}

pub fn follow(event: PointerEvent) {
  held = @drag else return
  if held.pointer != event.id { return }
  var moved = saved.latest.items.get(held.at)?.pose() else return
  selection.select(held.at)
  if not (held.has_set_off or is_past_slack(event, held.origin)) { return }
  @drag = Drag { ..held, has_set_off: true }

  spot = held.framing.spot_under(pixel_of(event))
  match held.grip {
    :body => {
      step = spot - held.framing.spot_under(held.origin)
      (moved.x, moved.y) = (held.center.x + snapped(step.x), held.center.y + snapped(step.y))
    }
    :handle => moved.turn = turn_toward(spot - Spot { x: F64(moved.x), y: F64(moved.y) })
  }

  selection.show_preview(moved)
}

pub fn finish(pointer: Int) {
  held = @drag else return
  if held.pointer != pointer { return }
  @drag = none
  edits.keep_preview()

  // An item that had the focus already has yet to be selected.
  if held.at < saved.latest.items.size { selection.select(held.at) }
}

pub fn cancel() {
  @drag = none
  selection.show_preview(none)
}

// A button that's let go in another window is never reported.
task cancel_on_leaving {
  run while @is_dragging

  await Window.wait_for(["blur"])
  cancel()
}

fn pixel_of(event: PointerEvent) -> Spot { Spot { x: event.client_x, y: event.client_y } }

// Whether a pointer is further from `origin` than a click or a tap slips. The browser's positions
// have rounding errors, which mustn't count.
fn is_past_slack(event: PointerEvent, origin: Spot) -> Bool {
  slip = pixel_of(event) - origin
  slip.x.hypot(slip.y).round_to(2) > if event.touch or event.pen { 15.0 } else { 4.0 }
}

fn snapped(inches: F64) -> Int {
  (inches / F64(snap)).round().to_int_clamped(-10_000, 10_000) * snap
}

// The handle is straight above an item that hasn't been turned.
fn turn_toward(offset: Spot) -> shape.Direction {
  degrees = offset.x.atan2(-offset.y).to_degrees()
  steps = (degrees / F64(shape.degrees_per_turn)).round()
  shape.turned(steps.to_int_clamped(-shape.half_turn, shape.half_turn), 0)
}

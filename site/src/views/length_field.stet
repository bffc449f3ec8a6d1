// Fields for lengths, which take feet, inches or meters.
import widgets/toasts
import ../rules/item
import ../rules/length { Round, Unit }

// What a field accepts. `bare` is the unit of a number that's typed without one.
pub data Limits { least: Int, most: Int, bare: Unit = :feet, round: Round = :up }

pub const any_depth = Limits { least: 1, most: item.max_depth, bare: :inches }

fn Limits.show(self, inches: Int) -> Text {
  if @bare == :inches { "{inches} in" } else { length.show(inches) }
}

// `on.enter` gets a length that's within the limits. A blank field is refused unless
// `may_be_blank`, and then `on.clear` hears of it.
pub view LengthField(
  label: Str,
  inches: Int?,
  limits: Limits,
  on.enter: Int,
  on.clear,
  may_be_blank: Bool = false,
  hint: Str = "",
  ...input,
) {
  var problem: Text? = none

  // A complaint is out of date once an undo or a drag has changed the value.
  task forget_problem {
    restart on inches

    @problem = none
  }

  fn enter(typed: Str) {
    @problem = none
    if typed.is_blank() and may_be_blank { return on.clear() }
    match length.read(typed, bare: limits.bare, round: limits.round) {
      some(number) if limits.least <= number <= limits.most => on.enter(number)
      some(_) => @problem =
        "Not changed. It has to be from {limits.show(limits.least)} to {limits.show(limits.most)}."
      none => @problem = "Not changed. Write a length such as 6 ft 3 in, 75 in or 1.9 m."
    }
  }

  // The click that leaves a field may also hide it, along with its complaint.
  fn report_problem() {
    if @problem is some(message) { toasts.show("{label}: {message}", kind: :error) }
  }

  <div class="field">
    <label>
      {label}
      <input
        autocomplete="off"
        value={inches.map(number => limits.show(number)) else ""}
        on.change={enter(value)}
        on.blur={report_problem()}
        ...
      />
    </label>
    if @problem is some(message) {
      <small class="danger" role="alert">{message}</small>
    } else if not hint.is_empty() {
      <small class="muted">{hint}</small>
    }
  </div>
}

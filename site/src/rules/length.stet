// Lengths as people write them. The planner works in whole inches, but instructions come in feet,
// fractions and meters, so all of those can be typed.

// A step is a tenth of a millimeter, which divides both inches and meters exactly.
pub table Unit | steps: Int {
  feet         | 3048
  inches       | 254
  meters       | 10_000
  centimeters  | 100
  millimeters  | 10
}

// Clear space is rounded up to a whole inch and the yard is rounded down, so that rounding never
// makes room that isn't there.
pub type Rounding = up | down

// Numbers are read in parts this small, so that decimals, sixteenths and twelfths are all exact.
const parts = 30_000

type Number = Decimal(4)
type Token = whole(Int) | fraction(Int) | unit(Unit)

table unit_named(word: Str) -> Unit? {
  "'" or "′" or "’" or "ft" or "foot" or "feet" => :feet
  "\"" or "''" or "\u{2033}" or "”" or "in" or "inch" or "inches" => :inches
  "m"  => :meters
  "cm" => :centimeters
  "mm" => :millimeters
  else => none
}

fn is_numeric(letter: Char) -> Bool { letter is '0'..='9' | '.' | '/' }

fn has_digit(text: Str) -> Bool { text.bytes.any(byte => byte.is_digit()) }

// Splits text at spaces, and wherever a number meets a unit.
fn words_of(text: Str) -> List<Text> {
  var spaced = "", was_numeric = false
  for letter in text.chars {
    if is_numeric(letter) != was_numeric { spaced.push(' ') }
    spaced.push_char(letter)
    was_numeric = is_numeric(letter)
  }

  spaced.lower_ascii().words().list().map(word => Text(word))
}

fn read_number(word: Str) -> Int? {
  if not has_digit(word) { return none }
  number = try Number.read(if word.starts_with(".") { "0{word}" } else { word })
  if 0 <= number <= 100_000 { number.units * parts / Number(1).units } else { none }
}

fn read_token(word: Str) -> Token? {
  if unit_named(word) is some(unit) { return :unit(unit) }
  (top, some(bottom)) = word.cut('/') else return :whole(try read_number(word))
  (above, below) = (try read_number(top), try read_number(bottom))
  if above < below { :fraction((above * parts).ceil_div(below)) } else { none }
}

// Returns the length in parts of a step.
fn measure(tokens: [Token], bare: Unit) -> Int? {
  match tokens {
    [:whole(n)] | [:fraction(n)] => n * bare.steps
    [:whole(n), :fraction(part)] => (n + part) * bare.steps
    [:whole(n), :unit(unit)] | [:fraction(n), :unit(unit)] => n * unit.steps
    [:whole(n), :fraction(part), :unit(unit)] => (n + part) * unit.steps
    else => none
  }
}

// Measures some feet and the inches that follow. Instructions often print a length twice, as in
// "6 ft 183 cm" or "4.9 ft 59 in", and "1 ft-18 in" may be a range. Those mustn't be added up.
fn feet_and_inches(feet: Int, tokens: [Token]) -> Int? {
  if tokens.last() is some(:unit(unit)) and unit != :inches { return none }
  inches = try measure(tokens, :inches)
  if feet % parts != 0 or inches >= parts * Unit.feet.steps { return none }
  feet * Unit.feet.steps + inches
}

fn tokens_of(text: Str) -> List<Token>? {
  var tokens = List<Token>()
  for word in words_of(text) {
    // A full stop after the feet, as in "6 feet.", stands for no inches.
    is_stop = word == "." and tokens.last() is some(:unit(:feet))
    tokens.push(if is_stop { :whole(0) } else { try read_token(word) })
  }

  tokens
}

// Measures text that has no hyphens, and in which every point is a decimal point.
fn measure_plain(text: Str, bare: Unit) -> Int? {
  tokens = try tokens_of(text)
  [:whole(feet), :unit(:feet), _, ..] = tokens else return measure(tokens, bare)
  is_only_stop = tokens.size == 3 and words_of(text)[2] == "."
  if is_only_stop { measure(tokens[..2], bare) } else { feet_and_inches(feet, tokens[2..]) }
}

// A point that touches both a unit and a digit, as in "6 ft.11 in", could be the unit's full stop
// or the number's decimal point.
fn has_unclear_point(text: Str) -> Bool {
  for at in 1..text.size - 1 {
    before = text[at - 1]
    is_after_unit = not (is_numeric(Char(before)) or before.is_space() or before == '-')
    if is_after_unit and text[at] == '.' and text[at + 1].is_digit() { return true }
  }

  false
}

// Takes out the full stops after "ft" and "in".
fn without_stops(text: Str) -> Text? {
  var plain = text.lower_ascii()
  for unit in ["ft", "in"] {
    if plain.contains("{unit}..") { return none }
    plain = plain.replace("{unit}.", unit)
  }

  plain
}

// Turns "74-1/2" into "74 1/2". A fraction comes last, so only the last hyphen can be its own.
fn with_fraction_apart(text: Str) -> Text {
  (before, some(after)) = text.cut_last('-') else return text
  whole = words_of(before).last() else return text
  fraction = words_of(after).first() else return text
  is_mixed_number = whole.bytes.all(digit => digit.is_digit()) and fraction.has('/')
  is_touching = before.ends_with(whole) and after.starts_with(fraction)
  if is_mixed_number and is_touching { "{before} {after}" } else { text }
}

// Measures the two sides of a hyphen, if they're feet and the inches that follow.
fn measure_joined(before: Str, after: Str) -> Int? {
  is_minus_sign = before.trim_end() != before and after.trim_start() == after
  if is_minus_sign or not has_digit(after) { return none }
  [:whole(feet), :unit(:feet)] = (try tokens_of(before)) else return none
  feet_and_inches(feet, try tokens_of(after))
}

// Measures text that has the full stops and hyphens of print.
fn measure_printed(text: Str, bare: Unit) -> Int? {
  plain = with_fraction_apart(try without_stops(text))
  (before, some(after)) = plain.cut('-') else return measure_plain(plain, bare)
  measure_joined(before, after)
}

// Reads a length such as "6", "6 ft. 3 in.", `6'-2-1/2"` or "1.8 m", and returns it in inches. A
// number with no unit is in `bare`.
pub fn read(text: Str, bare: Unit = :feet, rounding: Rounding = :up) -> Int? {
  if has_unclear_point(text) { return none }
  exact = measure_plain(text, bare) else try measure_printed(text, bare)
  inch = Unit.inches.steps * parts
  if rounding == :up { exact.ceil_div(inch) } else { exact / inch }
}

pub fn show(inches: Int) -> Text {
  (feet, rest) = (inches / 12, inches % 12)
  if rest == 0 { "{feet} ft" } else if feet == 0 { "{rest} in" } else { "{feet} ft {rest} in" }
}

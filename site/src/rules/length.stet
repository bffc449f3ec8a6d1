// Lengths as people write them. The planner works in whole inches, but instructions come in feet,
// fractions and meters, so all of those can be typed.

// A step is a tenth of a millimeter, which divides both inches and meters exactly.
pub table Unit | steps: Int {
  feet         | 3048
  inches       | 254
  meters       | 10_000
  centimeters  | 100
  millimeters  | 10
}

// Clear space is rounded up to a whole inch and the yard is rounded down, so that rounding never
// makes room that isn't there.
pub type Rounding = up | down

// Numbers are read in parts this small, so that decimals and sixteenths are both exact.
const parts = 10_000

type Number = Decimal(4)
type Token = whole(Int) | fraction(Int) | unit(Unit)

table unit_named(word: Str) -> Unit? {
  "'" or "′" or "’" or "ft" or "foot" or "feet" => :feet
  "\"" or "''" or "\u{2033}" or "”" or "in" or "inch" or "inches" => :inches
  "m"  => :meters
  "cm" => :centimeters
  "mm" => :millimeters
  else => none
}

fn is_numeric(letter: Char) -> Bool { letter is '0'..='9' | '.' | '/' }

// Splits text at spaces, and wherever a number meets a unit.
fn words_of(text: Str) -> List<Text> {
  var spaced = "", was_numeric = false
  for letter in text.chars {
    if is_numeric(letter) != was_numeric { spaced.push(' ') }
    spaced.push_char(letter)
    was_numeric = is_numeric(letter)
  }

  spaced.lower_ascii().words().list().map(word => Text(word))
}

fn read_number(word: Str) -> Int? {
  number = try Number.read(if word.starts_with(".") { "0{word}" } else { word })
  if 0 <= number.units <= 100_000 * parts { number.units } else { none }
}

fn read_token(word: Str) -> Token? {
  if unit_named(word) is some(unit) { return :unit(unit) }
  (top, some(bottom)) = word.cut('/') else return :whole(try read_number(word))
  (above, below) = (try read_number(top), try read_number(bottom))
  if above < below { :fraction((above * parts).ceil_div(below)) } else { none }
}

// Returns the length in parts of a step.
fn measure(tokens: [Token], bare: Unit) -> Int? {
  match tokens {
    [:whole(n)] | [:fraction(n)] => n * bare.steps
    [:whole(n), :fraction(part)] => (n + part) * bare.steps
    [:whole(n), :unit(unit)] | [:fraction(n), :unit(unit)] => n * unit.steps
    [:whole(n), :fraction(part), :unit(unit)] => (n + part) * unit.steps
    else => none
  }
}

// Reads a length such as "6", "6 ft 3 in", `74 1/2"` or "1.8 m", and returns it in inches. A number
// with no unit is in `bare`.
pub fn read(text: Str, bare: Unit = :feet, rounding: Rounding = :up) -> Int? {
  var tokens = List<Token>()
  for word in words_of(text) { tokens.push(try read_token(word)) }

  exact = match tokens {
    [:whole(feet), :unit(:feet), _, ..] =>
      feet * Unit.feet.steps + (try measure(tokens[2..], :inches))
    else => try measure(tokens, bare)
  }

  inch = Unit.inches.steps * parts
  if rounding == :up { exact.ceil_div(inch) } else { exact / inch }
}

pub fn show(inches: Int) -> Text {
  (feet, rest) = (inches / 12, inches % 12)
  if rest == 0 { "{feet} ft" } else if feet == 0 { "{rest} in" } else { "{feet} ft {rest} in" }
}

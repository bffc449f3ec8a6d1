// Lengths as people write them. The planner works in whole inches, but instructions come in feet,
// fractions and meters, so all of those can be typed. The text is split into tokens, and `measure`
// has a row for each form that's accepted.

// A step is a tenth of a millimeter, which divides both inches and meters exactly.
pub table Unit | steps: Int {
  feet         | 3048
  inches       | 254
  meters       | 10_000
  centimeters  | 100
  millimeters  | 10
}

// Clear space is rounded up to a whole inch and the yard is rounded down, so that rounding never
// makes room that isn't there.
pub type Round = up | down

// Numbers are read in parts this small, so that decimals, sixteenths and twelfths are all exact.
const parts = 30_000

type Number = Decimal(4)

// A `stop` is a full stop that's no part of a number, or of "ft." or "in.".
type Token = number(Int) | fraction(Int) | unit(Unit, has_stop: Bool) | stop | hyphen

// Any "in" may have a full stop, even in the middle of its word.
table unit_named(word: Str) -> Unit? {
  "'" or "′" or "’" or "ft" or "ft." or "foot" or "feet" => :feet
  "\"" or "''" or "\u{2033}" or "”" or "in" or "in." or "inch" or "inches" => :inches
  "in.ch" or "in.ches" => :inches
  "m"                  => :meters
  "cm"                 => :centimeters
  "mm"                 => :millimeters
  else                 => none
}

const longest_unit = "in.ches".size
const digits = ascii_set("0123456789")
const numeric = ascii_set("0123456789./")

fn is_space(word: Str) -> Bool { word[0].is_space() }

// The number or the longest unit that some text starts with, or else its first character.
fn first_word(text: Str) -> Str {
  if numeric.has(text[0]) { return text[..text.bytes.skip(0, numeric)] }
  if is_space(text) { return text[..1] }
  for size in reverse 1..=min(text.size, longest_unit) {
    if unit_named(text.first_bytes(size)) is not none { return text.first_bytes(size) }
  }

  text.first_chars(1)
}

fn words_of(text: Str) -> List<Str> {
  var words = List<Str>(), at = 0
  while at < text.size {
    word = first_word(text[at..])
    words.push(word)
    at += word.size
  }

  words
}

fn read_number(word: Str) -> Int? {
  if not word.bytes.any(byte => byte.is_digit()) { return none }
  number = try Number.read(if word.starts_with(".") { "0{word}" } else { word })
  if 0 <= number <= 100_000 { number.units * parts / Number(1).units } else { none }
}

fn read_fraction(top: Str, bottom: Str) -> Int? {
  (above, below) = (try read_number(top), try read_number(bottom))
  if above < below { (above * parts).ceil_div(below) } else { none }
}

fn read_token(word: Str) -> Token? {
  if word == "." { return :stop }
  if word == "-" { return :hyphen }
  if unit_named(word) is some(unit) { return :unit(unit, word.has('.')) }
  (top, some(bottom)) = word.cut('/') else return :number(try read_number(word))
  :fraction(try read_fraction(top, bottom))
}

// A point that touches both a unit and a number, as in "6 ft.11 in", could be the unit's full stop
// or the number's decimal point.
fn has_unclear_point(unit: Str, after: Str) -> Bool {
  beyond = if unit.ends_with(".") { after } else { after.strip_prefix(".") else return false }
  beyond.get(0) is some(next) and numeric.has(next)
}

// `before` and `after` are the words that touch a hyphen, which may be spaces.
fn is_mixed_number(before: Str, after: Str) -> Bool {
  before.bytes.all(byte => digits.has(byte)) and after.has('/')
}

fn is_minus_sign(before: Str, after: Str) -> Bool { is_space(before) and not is_space(after) }

// This settles all that depends on spacing, so the tokens have no spaces.
fn tokens_of(text: Str) -> List<Token>? {
  padded = " {text.lower_ascii()} "
  words = words_of(padded)
  var tokens = List<Token>()
  for at in 1..words.size - 1 {
    (before, word, after) = (words[at - 1], words[at], words[at + 1])
    if is_space(word) { continue }
    match try read_token(word) {
      :unit(_, _) if has_unclear_point(word, after) => return none
      :hyphen if is_minus_sign(before, after) => return none
      :hyphen if is_mixed_number(before, after) => continue
      token => tokens.push(token)
    }
  }

  tokens
}

// A length in one unit, such as 6, 1/2 in or 74 1/2". It's in parts of a step.
fn measure_single(tokens: [Token], bare: Unit) -> Int? {
  match tokens {
    [:number(n)] | [:fraction(n)] => n * bare.steps
    [:number(n), :fraction(part)] => (n + part) * bare.steps
    [:number(n), :unit(unit, _)] | [:fraction(n), :unit(unit, _)] => n * unit.steps
    [:number(n), :fraction(part), :unit(unit, _)] => (n + part) * unit.steps
    else => none
  }
}

fn measure_inches(tokens: [Token]) -> Int? {
  if tokens.last() is some(:unit(unit, _)) and unit != :inches { return none }
  measure_single(tokens, :inches)
}

// A length is in one unit, or else is some feet and then one of the forms in these rows.
fn measure(tokens: [Token], bare: Unit) -> Int? {
  [:number(feet), :unit(:feet, has_stop), _, ..] = tokens else return measure_single(tokens, bare)
  inches = match tokens[2..] {
    [:stop] => return feet * Unit.feet.steps                      // 6.5 feet.
    [:stop, :unit(:inches, _)] => 0                               // 6 feet. in
    [:unit(:inches, false)] if has_stop => 0                      // 6 ft. in
    [:stop, :fraction(_), ..] => try measure_inches(tokens[3..])  // 6'. 1/2 in
    [:hyphen, ..] => try measure_inches(tokens[3..])              // 6'-2-1/2"
    else => try measure_inches(tokens[2..])                       // 6 ft. 3 in.
  }

  // Instructions often print a length twice, as in "4.9 ft 59 in", and "1 ft-18 in" may be a range.
  // Those mustn't be added up.
  if feet % parts != 0 or inches >= parts * Unit.feet.steps { return none }
  feet * Unit.feet.steps + inches
}

// Reads a length such as "6", "6 ft. 3 in.", `6'-2-1/2"` or "1.8 m", and returns it in inches. A
// number with no unit is in `bare`.
pub fn read(text: Str, bare: Unit = :feet, round: Round = :up) -> Int? {
  exact = try measure(try tokens_of(text), bare)
  inch = Unit.inches.steps * parts
  if round == :up { exact.ceil_div(inch) } else { exact / inch }
}

pub fn show(inches: Int) -> Text {
  (feet, rest) = (inches / 12, inches % 12)
  if rest == 0 { "{feet} ft" } else if feet == 0 { "{rest} in" } else { "{feet} ft {rest} in" }
}

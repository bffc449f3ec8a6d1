test "feet and inches are read however they're written" {
  for text in [
    "6 ft 3 in",
    `6'3"`,
    "6' 3",
    "6.25",
    "75in",
    " 6 FEET 3 inches ",
    "6′3\u{2033}",
    "6 1/4",
  ] {
    expect read(text) == 75
  }
}

expect read("9", bare: :inches) == 9
expect read(".5") == 6
expect read("0") == 0

test "a length between two inches is rounded the way that's asked for" {
  expect read("1.8 m") == 71 and read("1.8 m", round: :down) == 70
  expect read(`74 1/2"`) == 75 and read("6 ft 2 1/16 in") == 75
  expect read("254 cm") == 100 and read("2540mm", round: :down) == 100
}

test "a third of a foot is four inches" { expect read("6 1/3 ft") == 76 and read("6 2/3") == 80 }

test "any fraction of a foot is rounded from its exact length" {
  feet = each(0, 6, 199)
  for below in 2..=64 {
    for above in 0..below {
      (text, whole) = ("{feet} {above}/{below} ft", 12 * feet)
      expect (text, read(text)) == (text, some(whole + (12 * above).ceil_div(below)))
      expect (text, read(text, round: :down)) == (text, some(whole + 12 * above / below))
    }
  }
}

test "what could be misread isn't read at all" {
  for text in [
    "", "ft", "six", "-6", "6 3", "1,8 m", "6 yd", "1/0", "6..2", "99999999999999999999",
  ] {
    expect read(text) is none
  }
}

table FootMark | text: Str {
  prime        | "'"
  bare         | "ft"
  stopped      | " ft."
  shouted      | " FT."
}

table InchMark | text: Str {
  unmarked     | ""
  quote        | "\""
  bare         | " in"
  stopped      | " in."
}

table Joint | text: Str {
  space     | " "
  hyphen    | "-"
  spaced    | " - "
}

type UnderAFoot = Int where 0 <= it < 12
type Sixteenths = Int where 0 <= it < 16

// A length, and one of the ways to print it.
data Printed {
  feet: (u8, FootMark, Joint)?,
  inches: UnderAFoot,
  sixteenths: Sixteenths,
  is_fraction_joined: Bool,
  mark: InchMark,
}

fn Printed.text(self) -> Text {
  feet = @feet.map(((count, mark, joint)) => "{count}{mark.text}{joint.text}") else ""
  joint = if @is_fraction_joined { "-" } else { " " }
  fraction = if @sixteenths == 0 { "" } else { "{joint}{@sixteenths}/16" }
  "{feet}{@inches}{fraction}{@mark.text}"
}

test "a length is read however it's printed" (printed: Printed) {
  whole = Int(printed.feet.map(feet => feet.0) else 0) * 12 + printed.inches
  expect read(printed.text(), bare: :inches, round: :down) == whole
  expect read(printed.text(), bare: :inches) == whole + min(printed.sixteenths, 1)
}

test "leaving out a space after a unit never changes a length" (printed: Printed) {
  text = printed.text()
  for mark in FootMark.all {
    closed_up = read(text.replace("{mark.text} ", mark.text)) else continue
    expect closed_up == read(text)
  }
}

const unit_words = [
  "'", "′", "’", "ft", "FT", "foot", "feet", "\"", "''", "\u{2033}", "”", "in", "inch", "inches",
  "m", "cm", "mm",
]

test "no length has a point that touches both a unit and a digit" (count: u8, digits: u8) {
  for unit in unit_words {
    for start in ["{count}", "{count} ", "{count} 1/2 ", "{count} ft 3 ", "{count}'-3"] {
      for end in ["", "\"", " in", " in.", "/16 in", " 1/2", "-1/2 in"] {
        text = "{start}{unit}.{digits}{end}"
        expect (text, read(text)) == (text, none)
      }
    }
  }
}

test "a hyphen in any place is refused, or means what a space would" (printed: Printed) {
  text = printed.text()
  expect read("-{text}") is none and read("{text}-") is none
  for at in 1..text.size {
    hyphened = read("{text[..at]}-{text[at..]}") else continue
    expect read("{text[..at]} {text[at..]}") == hyphened
  }
}

test "a range is never read as a length" (low: u8, high: u8) {
  for hyphen in ["-", " - ", " -", "- "] {
    for unit in ["'", " ft", " ft.", "\"", " in", " in.", " m", " cm"] {
      expect read("{low}{hyphen}{high}") is none
      expect read("{low}{hyphen}{high}{unit}") is none
      expect read("{low}{unit}{hyphen}{high}{unit}") is none
      expect read("{low}{unit}{hyphen}1/2{unit}") is none
    }
  }
}

test "a length that's printed twice is refused" (count: u8, mark: FootMark, joint: Joint) {
  feet = 1 + Int(count)
  millimeters = F64(feet) * 304.8
  for again in [
    "{feet} ft",
    "{feet * 12} in",
    "{feet * 12}\"",
    "{millimeters.to_fixed(0)} mm",
    "{(millimeters / 10.0).to_fixed(0)} cm",
    "{(millimeters / 1000.0).to_fixed(2)} m",
  ] {
    for text in ["{feet}{mark.text}{joint.text}{again}", "{again}{joint.text}{feet}{mark.text}"] {
      expect (text, read(text)) == (text, none)
    }
  }
}

test "a length that's printed twice is refused, even if one of the two was rounded" {
  for text in [
    "4.9 ft 59 in",
    "6.6 ft 79 in",
    "8.2 ft 98 in",
    "5 ft 59 in",
    "6 ft 12 in",
    "6.5 ft 3 in",
    `6'-15"`,
  ] {
    expect (text, read(text)) == (text, none)
  }

  for text in ["4 ft 11 in", "4.9 ft", "59 in"] { expect read(text) == 59 }
  expect read("5 ft 11 1/2 in") == 72
}

test "inches may follow feet only if the feet are whole and the inches are under 12" (
  count: u8,
  mark: FootMark,
  joint: Joint,
  inch_mark: InchMark,
) {
  for (tenths, is_whole) in [("", true), (".0", true), (".1", false), (".5", false)] {
    for inches in [0, 1, 11, 12, 13, Int(count), 12 * Int(count), 12 * Int(count) + 1] {
      for (fraction, rounded_up) in [("", 0), (".9", 1), (" 15/16", 1)] {
        text = "{count}{tenths}{mark.text}{joint.text}{inches}{fraction}{inch_mark.text}"
        sum = 12 * Int(count) + inches + rounded_up
        expect (text, read(text)) == (text, if is_whole and inches < 12 { some(sum) } else { none })
      }
    }
  }
}

test "a full stop after a fraction of a foot isn't taken for inches" {
  for text in ["6.5 ft.", "6.5 feet.", "6.5'."] { expect read(text) == 78 }
}

test "only inches may follow the feet" (feet: u8, rest: u8, mark: FootMark, joint: Joint) {
  for unit in ["'", " ft", " feet", " m", " cm", " mm"] {
    expect read("{feet}{mark.text}{joint.text}{rest}{unit}") is none
  }
}

test "full stops and hyphens go with fractions of a foot or an inch" {
  expect read("6 1/2 ft.") == 78 and read("6-1/2 ft.") == 78 and read("6-1/2") == 78
  expect read(`6'-1/2"`) == 73 and read("6 ft.-1/2 in.", round: :down) == 72
  expect read("6 ft. .5 in.") == 73 and read(`6'-2.5"`) == 75
}

test "a hyphen that joins nothing, or a full stop that's out of place, is refused" {
  for text in [
    `6' -3"`, "6 ft. -3 in.", `74 -1/2"`, `74 - 1/2"`, `6'--3"`, "6.5-1/2", "6.-1/2", "1/4-1/2",
    "6-3/2", "6'-3 cm", "1 m-80 cm", `3"-6'`, "6-ft", "1 ft-18 in", `5'-72"`, "1.9 m.", `72".`,
    "72 inches.", "72 in..", "72 in.5", "6 ft..8", "6 ft.3 in.", "6 ft.3-1/2 in",
  ] {
    expect (text, read(text)) == (text, none)
  }
}

test "a point between a unit and a digit is refused" {
  for text in ["6 ft.11 in", "6 ft.3", "6ft.5", "6 ft.5 in", `6'.5"`] {
    expect (text, read(text)) == (text, none)
  }
}

test "a point that touches only its unit or only its digits is read" {
  expect read("6 ft. 11 in.") == 83 and read(".5 m") == 20
  for text in ["6 ft 0.5 in", "6 ft .5 in", "6 ft. 1/2 in", `6'-.5"`] { expect read(text) == 73 }
  for text in ["6.", "6 ft.", "6 feet.", "6'.", "6 ft. in"] { expect read(text) == 72 }
}

test "a full stop after the feet may come before a fraction or a bare unit, but not a number" {
  for text in ["6'. 1/2 in", "6 feet. 1/2", "6 ft. . 1/2 in."] { expect read(text) == 73 }
  for text in ["6 feet. in.", "6 ft.in", "6 ft . in", "72 in.ches"] { expect read(text) == 72 }
  for text in ["6 feet. 3 in", "6'.-1/2", "6 1/2 feet.", "6.5 ft. in", "6 ft. in.", "6 ft in"] {
    expect (text, read(text)) == (text, none)
  }
}

test "only a plain space or a tab may stand between a number and its unit" {
  expect read("6\tft") == 72 and read("6\u{a0}ft") is none and read("6\u{b}ft") is none
}

const scraps = ["", " ", ".", "/", "-", "2", "'", "\"", "ft", "in", "m"]

test "a length is zero only if someone has typed a zero" {
  text = each(scraps) + each(scraps) + each(scraps)
  for last in scraps { expect read(text + last) != 0 }
}

expect [show(0), show(9), show(72), show(75)] == ["0 ft", "9 in", "6 ft", "6 ft 3 in"]

test "a length reads back as it's shown" (inches: u16) { expect read(show(inches)) == Int(inches) }

test "no text makes the reader panic" (text: Text) { _ = read(text) }

test "feet and inches are read however they're written" {
  for text in [
    "6 ft 3 in",
    `6'3"`,
    "6' 3",
    "6.25",
    "75in",
    " 6 FEET 3 inches ",
    "6′3\u{2033}",
    "6 1/4",
  ] {
    expect read(text) == 75
  }
}

expect read("9", bare: :inches) == 9
expect read(".5") == 6
expect read("0") == 0

test "a length between two inches is rounded the way that's asked for" {
  expect read("1.8 m") == 71 and read("1.8 m", rounding: :down) == 70
  expect read(`74 1/2"`) == 75 and read("6 ft 2 1/16 in") == 75
  expect read("254 cm") == 100 and read("2540mm", rounding: :down) == 100
}

test "what could be misread isn't read at all" {
  for text in [
    "", "ft", "six", "-6", "6 3", "1,8 m", "6 yd", "1/0", "6..2", "99999999999999999999",
  ] {
    expect read(text) is none
  }
}

expect [show(0), show(9), show(72), show(75)] == ["0 ft", "9 in", "6 ft", "6 ft 3 in"]

test "a length reads back as it's shown" (inches: u16) { expect read(show(inches)) == Int(inches) }

test "no text makes the reader panic" (text: Text) { _ = read(text) }

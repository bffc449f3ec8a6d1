import ./example

test "the example has an overlap, a crossed arc and a missing figure" {
  survey = Survey(example.yard())
  expect survey.warnings[..5]
    == [[:crossed(2, 8)], [:overlap(3)], [], [:overlap(1)], [:missing(:around)]]
  expect (survey.failing_count(), survey.piece_count()) == (4, 5) and survey.is_provisional()
}

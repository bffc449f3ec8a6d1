import ../rules/beds { Outline }
import ../rules/samples { Drawn, joined, yard_with }
import ./drawing { Metrics }

test "every side has its length or a letter, and no name or letter covers another" (
  drawn: [Drawn; 5],
  outline: Outline,
) {
  survey = Survey(yard_with(joined(drawn.map(one => one.part())), outline: outline))
  metrics = Metrics(survey.layout)
  found = cuts(survey, metrics.letter, metrics.margin)
  for side in survey.outline {
    expect side.length() <= 0.05 or found.count(cut => cut.side == side) == 1
  }

  printed =
    names(survey, metrics.letter, metrics.margin, metrics.letter) + found.filter_map(cut => cut.tag)
  for at, label in printed {
    expect not printed[..at].any(other => other.frame.overlaps(label.frame))
  }
}

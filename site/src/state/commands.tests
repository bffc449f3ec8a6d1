// A drag can leave a piece at any of these turns, and someone with no mouse has to be able to too.
test "the keys reach every turn" {
  steps = all.filter_map(command => if command.id is :turn(by) { by } else { none })
  var reached: List<shape.Direction> = [0]
  for _ in 0..shape.directions {
    for turn in copy reached {
      for by in steps {
        if not reached.has(shape.turned(turn, by)) { reached.push(shape.turned(turn, by)) }
      }
    }
  }

  expect reached.size == shape.directions
}

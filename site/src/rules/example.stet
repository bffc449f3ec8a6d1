// The yard that a first visit opens with. It has three problems left in it, to show what the page
// looks for.
import ./item { Figures, Item }
import ./plan { Plan }

pub fn yard() -> Plan {
  var example = Plan("Maple Street co-op", 60 * 12, 42 * 12)
  for one in equipment() + fixtures() { example.add(one) }
  example
}

fn equipment() -> List<Item> {
  [
    Item {
      ..Item(:swing, 576, 156),
      name: "Swings",
      figures: Figures { height: 72, around: 72, reach: 144 },
    },
    Item {
      ..Item(:slide, 102, 138),
      name: "Wavy slide",
      figures: Figures { height: 54, around: 72, reach: 84 },
      is_shareable: true,
    },
    Item {
      ..Item(:dome, 294, 126),
      name: "Climbing dome",
      figures: Figures { height: 90, around: 72 },
      is_shareable: true,
    },
    Item {
      ..Item(:seesaw, 264, 288),
      figures: Figures { height: 30, around: 72 },
      is_shareable: true,
    },
    Item {
      ..Item(:climber, 462, 402),
      name: "Toddler cube",
      width: 42,
      length: 36,
      figures: Figures { height: 28 },
    },
  ]
}

fn fixtures() -> List<Item> {
  [
    Item { ..Item(:tree, 72, 342), name: "Old maple", width: 96 },
    Item { ..Item(:shed, 60, 462), length: 60 },
    Item(:gate, 258, 501),
    Item(:sandbox, 666, 390),
  ]
}

fn layer(depth: Int, square_feet: Int) -> Layer {
  Layer { depth, specks: square_feet * 144 * square_inch }
}

fn volume_of(layers: [Layer]) -> Int { layers.sum(one => one.depth * one.specks) }

fn order_all(layers: [Layer], edge_inches: Size, supplies: Supplies) -> Order {
  order(layers, volume_of(layers), volume_of(layers), edge_inches, supplies)
}

test "an order covers each layer, and the extra for settling" {
  // 240 sq ft at 6 in and 288 at 12 in are 408 cubic feet, or 510 with a quarter more.
  bought = order_all([layer(6, 240), layer(12, 288)], 98 * 12, Supplies {})
  expect bought.cubic_inches == 510 * 1728 and bought.bags == 255

  // The deeper layer is poured 15 inches deep, and three rows of 98 feet take 36.75 boards.
  expect bought.rows == 3 and bought.boards == 37
  expect bought.bill(Supplies {})
    == Bill { mulch: 1083.75, edging: 462.50, total: 1546.25, each_family: 257.71 }
}

test "one speck or one inch of edge too many takes another bag or board" {
  supplies = Supplies { settling: 0 }
  exact = order_all([Layer { depth: 6, specks: 576 * square_inch }], 96, supplies)
  over = order_all([Layer { depth: 6, specks: 576 * square_inch + 1 }], 97, supplies)
  expect (exact.bags, exact.boards) == (1, 1) and (over.bags, over.boards) == (2, 2)
}

test "the bags are rounded up after what's down is left out, and not before" {
  (layers, supplies) = ([layer(6, 10)], Supplies { settling: 0 })

  // Of 2½ bags, half a bag is down, and then a quarter of one.
  half = order(layers, volume_of(layers), volume_of([layer(6, 8)]), 96, supplies)
  quarter = order(layers, volume_of(layers), volume_of([layer(6, 9)]), 96, supplies)
  expect (half.bags, half.bags_saved) == (2, 1) and (quarter.bags, quarter.bags_saved) == (3, 0)
}

test "an empty yard costs nothing" {
  bought = order_all([], 0, Supplies {})
  expect (bought.bags, bought.boards) == (0, 0) and bought.bill(Supplies {}).total == 0
}

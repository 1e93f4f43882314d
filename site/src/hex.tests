test "a step out by one side is undone by the opposite side" {
  start = Spot { column: 3, row: -7 }
  side = each(0..6)
  expect start.beside(side) != start
  expect start.beside(side).beside(turned(side, 3)) == start
}

test "the spots on two sides in a row touch each other" {
  start = Spot { column: 0, row: 0 }
  side = each(0..6)
  expect start.beside(side).beside(turned(side, -2)) == start.beside(turned(side, -1))
}

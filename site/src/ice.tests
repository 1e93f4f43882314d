test "the colony starts as one round huddle" {
  ice = Ice()
  expect Set.of(ice.spots).size == 300
  expect ice.occupant(Spot { column: 0, row: 0 }) == 0
  expect ice.occupant(Spot { column: -9, row: 0 }) is not none
  expect ice.occupant(Spot { column: -10, row: 0 }) is none
}

test "a bird that moves leaves its spot free" {
  var ice = Ice()
  far = Spot { column: 40, row: 2 }
  if ice.occupant(far) is none { ice.move(0, far) }
  expect ice.occupant(far) == 0
  expect ice.occupant(Spot { column: 0, row: 0 }) is none
}

test "two birds trade places" {
  var ice = Ice()
  spot = ice.spots[5]
  ice.trade_places(0, 5)
  expect ice.occupant(spot) == 0
  expect ice.occupant(Spot { column: 0, row: 0 }) == 5
}

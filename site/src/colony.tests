const westerly = Wind { heading: 0, speed: 60 }

test "every bird gets a move in every turn" {
  for turn in 0..storms.turns_in_a_night { expect Set.of(order_of_moves(turn)).size == 300 }
}

fn felt_at(colony: Colony, column: Int) -> Senses {
  bird = colony.ground.occupant(Spot { column, row: 0 }) else panic("nobody is there")
  colony.senses(bird, westerly)
}

test "at dusk the front is chilled, the middle is too warm, and the lee is in between" {
  colony = Colony(westerly)
  (front, middle, lee) = (felt_at(colony, -9), felt_at(colony, 0), felt_at(colony, 9))
  expect front.warmth < 4000 < lee.warmth < 8000 < middle.warmth
  expect (front.wind.speed, middle.wind.speed, lee.wind.speed) == (60, 0, 0)
  expect middle.is_inside() and front.touch[3] is none and lee.touch[0] is none
  expect front.touch[0] == felt_at(colony, -8).warmth
}

test "a bird senses nothing of the birds that it isn't touching" (bird: Bird, stranger: Body) {
  bodies = List.filled_by(colony_size, other => Body { warmth: other * 30, draft: other % 100 })
  var colony = Colony { ground: Ice(), bodies }
  before = colony.senses(bird, westerly)
  home = colony.ground.spots[bird]
  for other in 0..colony_size {
    spot = colony.ground.spots[other]
    (across, down) = (spot.column - home.column, spot.row - home.row)
    if across * across + across * down + down * down > 1 { colony.bodies[other] = stranger }
  }

  expect colony.senses(bird, westerly) == before
}

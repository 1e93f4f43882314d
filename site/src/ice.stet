// Who stands where. Only this file can move a bird.
import ./hex { Spot }
import ./one_piece

pub const colony_size = 300

pub type Bird = Int where 0 <= it < colony_size

pub type Ice { pub readonly spots: List<Spot>, occupants: Map<Spot, Bird> }
  claim @spots.size == colony_size
  // Two birds never occupy one spot.
  claim every a: Bird {
    every b: Bird { a == b or @spots[a] != @spots[b] }
  }
  claim every bird: Bird { @occupants.get(@spots[bird]) == bird }
  claim every spot, bird in @occupants { @spots[bird] == spot }

// The colony starts in one round huddle.
pub fn Ice.new() -> Ice {
  claim one_piece.holds(result.spots)

  nearest = hex.spots_outward(12)
  var spots = List<Spot>(), occupants = Map<Spot, Bird>()
  for bird in 0..colony_size {
    invariant every taken, placed in occupants { placed < bird and spots[placed] == taken }

    // Each bird joins those that are already placed, so they all end up in one piece.
    invariant one_piece.grows_outward(spots)

    spot = nearest[bird]
    if occupants.has(spot) { panic("a starting spot is listed twice") }
    is_joined = bird == 0 or any side in 0..6 { occupants.has(spot.beside(side)) }
    if not is_joined { panic("a starting spot touches none before it") }
    spots.push(spot)
    occupants[spot] = bird
  }

  proof one_piece.holds_at_first(spots)
  Ice { spots, occupants }
}

pub spec fn bird_on(spots: [Spot], spot: Spot) -> Bird? {
  require spots.size == colony_size
  claim if result is some(bird) {
    spots[bird] == spot
  } else {
    every bird: Bird { spots[bird] != spot }
  }

  try spots.find(spot)
}

pub fn Ice.occupant(self, spot: Spot) -> Bird? {
  claim result == bird_on(@spots, spot)
  claim every bird: Bird { (result == bird) == (@spots[bird] == spot) }

  @occupants.get(spot)
}

pub fn Ice.move(edit self, bird: Bird, to: Spot) {
  proved require @occupant(to) is none
  claim @spots[bird] == to
  claim every other: Bird { other == bird or @spots[other] == old @spots[other] }

  _ = @occupants.swap_remove(@spots[bird])
  @occupants[to] = bird
  @spots[bird] = to
}

pub fn Ice.trade_places(edit self, a: Bird, b: Bird) {
  claim @spots[a] == old @spots[b] and @spots[b] == old @spots[a]
  claim every other: Bird {
    other == a or other == b or @spots[other] == old @spots[other]
  }

  @spots.swap(a, b)
  @occupants[@spots[a]] = a
  @occupants[@spots[b]] = b
}

// What it is for the huddle to be in one piece, and why no move breaks it. None of this is run.
import ./footwork
import ./hex { Side, Spot }
import ./ice { Bird, colony_size }
import ./senses { Touch }

part proofs/one_piece

// A fence can have any shape, and needn't be in one piece itself.
pub spec data Fence { inside: [Spot] }

// No fence can divide the birds without passing between two that touch.
pub spec fn holds(spots: [Spot]) -> Bool {
  opaque

  spots.size == colony_size and every fence: Fence { not fence.splits(spots) }
}

pub proof fn nobody_stands_alone(spots: [Spot], bird: Bird) {
  require spots.size == colony_size and holds(spots) and spots[0] != spots[1]
  claim any other: Bird { spots[bird].touches(spots[other]) }

  pen = Fence { inside: [spots[bird]] }
  prove not pen.splits(spots)
  prove pen.parts(spots[bird], spots[0]) or pen.parts(spots[1], spots[0])
}

spec fn Fence.splits(self, spots: [Spot]) -> Bool {
  require spots.size == colony_size

  @parts_no_neighbors(spots) and any bird: Bird { @parts(spots[bird], spots[0]) }
}

spec fn Fence.parts(self, a: Spot, b: Spot) -> Bool { @inside.has(a) != @inside.has(b) }

spec fn Fence.parts_no_neighbors(self, spots: [Spot]) -> Bool {
  require spots.size == colony_size

  every a: Bird {
    every b: Bird {
      if spots[a].touches(spots[b]) { not @parts(spots[a], spots[b]) }
    }
  }
}

// Each bird but the first touches one that comes before it.
pub spec fn grows_outward(spots: [Spot]) -> Bool {
  every bird in 1..spots.size {
    any earlier in 0..bird { spots[bird].touches(spots[earlier]) }
  }
}

// `touch` has a neighbor on just those sides of `spot` where a bird other than `walker` stands.
pub spec fn is_felt(spots: [Spot], walker: Bird, spot: Spot, touch: Touch) -> Bool {
  require spots.size == colony_size

  every side: Side {
    (touch[side] is not none)
      == any other: Bird { other != walker and spot.side_of(spots[other]) == side }
  }
}

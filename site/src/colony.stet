// One turn of the blizzard: every bird senses, picks a rule, moves, and is warmed or chilled.
import ./hex { Side, Spot }
import ./ice { Bird, Ice, colony_size }
import ./manners { Rule }
import ./one_piece
import ./senses { Senses, Touch }
import ./shuffle { Intent, Move }
import ./storms { Turn }
import ./true_record
import ./warmth { Body, Warmth }
import ./wind { Wind }

// One bird's turn. `from` and `felt` are from its start, and `spot` and `warmth` from its end.
pub data Entry { from: Spot, felt: Senses, move: Move, spot: Spot, warmth: Warmth }

// The record of one turn, with an entry for each bird.
pub type Frame { pub readonly gale: Wind, pub readonly entries: List<Entry> }
  claim @entries.size == colony_size
  claim every a: Bird {
    every b: Bird { a == b or @entries[a].spot != @entries[b].spot }
  }
  claim one_piece.holds(@entries.map(entry => entry.spot))

// The next turn's senses say this too, but the last turn has no next.
pub fn Frame.ends_inside(self, bird: Bird) -> Bool {
  spot = @entries[bird].spot
  every side in 0..6 { @entries.any(entry => entry.spot == spot.beside(side)) }
}

pub spec fn follows(frame: Frame, rules: [Rule]) -> Bool {
  every entry in frame.entries {
    entry.move.is_part_of(manners.action_for(rules, entry.felt))
      and (entry.move is not :stayed or entry.spot == entry.from)
  }
}

pub type Colony { ground: Ice, bodies: List<Body> }
  claim @bodies.size == colony_size
  claim one_piece.holds(@ground.spots)

const turns_before_dusk = 12

// The colony has stood still in the first of the wind, so its front is already cold at dusk.
pub fn Colony.new(gale: Wind) -> Colony {
  rested = Body { warmth: 7400, draft: 0 }
  var colony = Colony { ground: Ice(), bodies: List.filled(colony_size, rested) }
  for _ in 0..turns_before_dusk { _ = colony.take_turn([], gale, 0) }

  colony
}

pub spec fn Colony.is_as_left_by(self, frame: Frame) -> Bool {
  every bird: Bird {
    @ground.spots[bird] == frame.entries[bird].spot
      and @bodies[bird].warmth == frame.entries[bird].warmth
      and @bodies[bird] == true_record.weathered(frame, bird)
  }
}

pub fn Colony.take_turn(edit self, rules: [Rule], gale: Wind, turn: Turn) -> Frame {
  claim follows(result, rules)
  claim true_record.is_fair(result, rules)
  claim result.gale == gale and true_record.is_truly_felt(result)
  claim @is_as_left_by(result)
  claim every last: Frame {
    if (old self).is_as_left_by(last) { true_record.carries_on(last, result) }
  }

  // Whatever its neighbors do, a bird that means to stand still keeps its spot.
  claim every entry in result.entries {
    if manners.action_for(rules, entry.felt) == :stand_still { entry.spot == entry.from }
  }

  claim every bird: Bird {
    result.entries[bird].felt == (old self).senses(bird, gale)
      and result.entries[bird].from == old @ground.spots[bird]
      and result.entries[bird].spot == @ground.spots[bird]
      and result.entries[bird].warmth == @bodies[bird].warmth
  }

  starts = copy @ground.spots
  felt = List.filled_by(colony_size, bird => @senses(bird, gale))
  intents = felt.map(own => Intent { action: manners.action_for(rules, own), warmth: own.warmth })
  moves = shuffle.carry_out(edit @ground, intents, gale.heading, order_of_moves(turn))
  @bodies = List.filled_by(colony_size, bird => {
    @bodies[bird].weathered(@neighbors(bird), gale, moves[bird] is not :stayed)
  })

  entries = List.filled_by(colony_size, bird => Entry {
    from: starts[bird],
    felt: felt[bird],
    move: moves[bird],
    spot: @ground.spots[bird],
    warmth: @bodies[bird].warmth,
  })

  // The record has all that the turn was worked out from.
  prove entries.map(entry => entry.spot) == @ground.spots
  frame = Frame { gale, entries }
  prove true_record.starts(frame) == old @ground.spots
  prove true_record.bodies(frame) == old @bodies
  prove true_record.intents(frame, rules) == intents
  prove true_record.end(frame).spots == @ground.spots
  prove true_record.end(frame).moves == moves
  frame
}

fn Colony.senses(self, bird: Bird, gale: Wind) -> Senses {
  claim result.warmth == @bodies[bird].warmth
  claim result.wind == Wind { heading: gale.heading, speed: @bodies[bird].draft }
  claim every side: Side { result.touch[side] == @neighbors(bird)[side]?.warmth }
  claim every side: Side {
    result.touch[side]
      == true_record.body_on(@ground.spots, @bodies, @ground.spots[bird].beside(side))?.warmth
  }

  var touch: Touch = [none; 6]
  for side, neighbor in @neighbors(bird) { touch[side] = neighbor?.warmth }

  body = @bodies[bird]
  Senses { warmth: body.warmth, wind: Wind { heading: gale.heading, speed: body.draft }, touch }
}

fn Colony.neighbors(self, bird: Bird) -> [Body?; 6] {
  claim result == true_record.bodies_around(@ground.spots, @bodies, @ground.spots[bird])
  claim every side: Side {
    result[side] == @ground.occupant(@ground.spots[bird].beside(side)).map(other => @bodies[other])
  }

  var found: [Body?; 6] = [none; 6]
  for side in 0..6 {
    other = @ground.occupant(@ground.spots[bird].beside(side)) else continue
    found[side] = @bodies[other]
  }

  found
}

// A different bird goes first each turn. The stride shares no factor with the colony's size, so
// every bird comes up once.
fn order_of_moves(turn: Turn) -> List<Bird> {
  claim result.size == colony_size
  claim every bird: Bird { result.has(bird) }

  order: List<Bird> = List.filled_by(colony_size, place => (place + turn * 71) * 113 % colony_size)

  // Multiplying by 77 undoes the stride, since 77 * 113 is one more than a multiple of 300.
  prove every bird: Bird { order.has(bird) } by {
    prove order[(bird * 77 - turn * 71).floor_mod(colony_size)] == bird
  }

  order
}

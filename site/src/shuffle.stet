// The moving part of a turn. Birds go one at a time, and this file tells each one what it touches.
import ./footwork { Step }
import ./hex { Spot }
import ./ice { Bird, Ice, colony_size }
import ./manners { Action }
import ./senses { Touch }
import ./warmth { Warmth }
import ./wind { Heading }

pub const longest_walk = 20

// A bird that `turned_back` tried the edge, found nowhere snugger, and came back to its own spot.
pub type Move = stayed | squeezed_past(Bird) | gave_way(Bird) | walked(List<Spot>) | turned_back

pub fn Move.is_part_of(self, action: Action) -> Bool {
  match self {
    :stayed => true
    :squeezed_past(_) => action.squeezes
    :gave_way(_) => action == :make_room
    :walked(_) | :turned_back => action.walks
  }
}

pub data Intent { action: Action, warmth: Warmth }

// Carries out each bird's action, in the given order, and returns what each one did.
pub fn carry_out(
  edit ground: Ice,
  intents: [Intent],
  heading: Heading,
  order: [Bird],
) -> List<Move> {
  proved require intents.size == colony_size
  claim result.size == colony_size
  claim every bird: Bird { result[bird].is_part_of(intents[bird].action) }

  // Nobody is shoved.
  claim every bird: Bird {
    if result[bird] is :stayed { ground.spots[bird] == old ground.spots[bird] }
  }

  var moves = List.filled(colony_size, Move.stayed)
  for bird in order {
    if moves[bird] is not :stayed { continue }
    if find_partner(ground, intents, moves, bird, heading) is some(partner) {
      ground.trade_places(bird, partner)
      moves[bird] = :squeezed_past(partner)
      moves[partner] = :gave_way(bird)
    } else if intents[bird].action.walks {
      moves[bird] = walk(edit ground, intents, bird, heading)
    }
  }

  moves
}

fn find_partner(
  ground: Ice,
  intents: [Intent],
  moves: [Move],
  bird: Bird,
  heading: Heading,
) -> Bird? {
  claim if result is some(partner) {
    intents[bird].action.squeezes and intents[partner].action == :make_room
  }

  (intent, spot) = (intents[bird], ground.spots[bird])
  if not intent.action.squeezes { return none }
  var making_room: Touch = [none; 6]
  for side in 0..6 {
    other = ground.occupant(spot.beside(side)) else continue
    if intents[other].action == :make_room and moves[other] is :stayed {
      making_room[side] = intents[other].warmth
    }
  }

  side = try footwork.side_to_squeeze(intent.action, intent.warmth, heading, making_room)
  ground.occupant(spot.beside(side))
}

// The bird feels its way along the edge, and stops at the first spot that's snugger than its own.
fn walk(edit ground: Ice, intents: [Intent], bird: Bird, heading: Heading) -> Move {
  claim result.is_part_of(intents[bird].action)
  claim every other: Bird {
    (other == bird and result is :walked(_)) or ground.spots[other] == old ground.spots[other]
  }

  var spot = ground.spots[bird], path = List<Spot>()
  at_home = touch_at(ground, intents, spot, bird)
  var step: Step = footwork.first_step(intents[bird].action, heading, at_home) else return :stayed
  to_beat = footwork.snugness(at_home, heading)
  for _ in 0..longest_walk {
    spot = spot.beside(step.side)

    // Only its own spot can be taken, when it has gone all the way around a hole.
    if ground.occupant(spot) is not none { break }
    path.push(spot)
    touch = touch_at(ground, intents, spot, bird)
    if footwork.snugness(touch, heading) > to_beat {
      ground.move(bird, spot)
      return :walked(path)
    }

    step = step.next(touch) else break
  }

  :turned_back
}

fn touch_at(ground: Ice, intents: [Intent], spot: Spot, walker: Bird) -> Touch {
  var touch: Touch = [none; 6]
  for side in 0..6 {
    other = ground.occupant(spot.beside(side)) else continue
    if other != walker { touch[side] = intents[other].warmth }
  }

  touch
}

// The moving part of a turn. Birds go one at a time, and this file tells each one what it touches.
import ./fair_play { Crowd, History }
import ./footwork { Step }
import ./hex { Spot }
import ./ice { Bird, Ice, colony_size }
import ./manners { Action }
import ./one_piece
import ./senses { Touch }
import ./warmth { Warmth }
import ./wind { Heading }

// With one step to a turn, walkers jammed or scattered, and walking downwind hardly ever helped.
pub const longest_walk = 20

// A bird that `turned_back` tried the edge, found nowhere snugger, and came back to its own spot.
pub type Move = stayed | squeezed_past(Bird) | gave_way(Bird) | walked(List<Spot>) | turned_back

pub fn Move.is_part_of(self, action: Action) -> Bool {
  match self {
    :stayed => true
    :squeezed_past(_) => action.squeezes
    :gave_way(_) => action == :make_room
    :walked(_) | :turned_back => action.walks
  }
}

pub data Intent { action: Action, warmth: Warmth }

// Carries out each bird's action, in the given order, and returns what each one did.
pub fn carry_out(
  edit ground: Ice,
  intents: [Intent],
  heading: Heading,
  order: [Bird],
) -> List<Move> {
  proved require intents.size == colony_size
  claim result.size == colony_size
  claim every bird: Bird { result[bird].is_part_of(intents[bird].action) }

  // No bird passes up a move that its manner calls for.
  claim fair_play.is_played_out(
    old ground.spots,
    Crowd { spots: ground.spots, moves: result },
    intents,
    heading,
    order,
  )

  // Nobody is cut off.
  claim if one_piece.holds(old ground.spots) { one_piece.holds(ground.spots) }

  // Nobody is shoved.
  claim every bird: Bird {
    if result[bird] is :stayed { ground.spots[bird] == old ground.spots[bird] }
  }

  var moves = List.filled(colony_size, Move.stayed)
  spec var crowds: [Crowd] = [Crowd { spots: ground.spots, moves }]
  for at, bird in order {
    invariant (History { crowds }).is_fair(old ground.spots, intents, heading, order[..at])
    invariant crowds.last() == Crowd { spots: ground.spots, moves }

    take_go(edit ground, edit moves, intents, heading, bird)
    spec crowds += [Crowd { spots: ground.spots, moves }]
  }

  moves
}

fn take_go(
  edit ground: Ice,
  edit moves: List<Move>,
  intents: [Intent],
  heading: Heading,
  bird: Bird,
) {
  proved require intents.size == colony_size and moves.size == colony_size
  claim if one_piece.holds(old ground.spots) { one_piece.holds(ground.spots) }
  claim fair_play.is_a_go(
    Crowd { spots: old ground.spots, moves: old moves },
    Crowd { spots: ground.spots, moves },
    intents,
    heading,
    bird,
  )

  if moves[bird] is not :stayed { return }
  if find_partner(ground, intents, moves, bird, heading) is some(partner) {
    ground.trade_places(bird, partner)
    proof one_piece.holds_after_a_swap(old ground.spots, ground.spots, bird, partner)
    moves[bird] = :squeezed_past(partner)
    moves[partner] = :gave_way(bird)
  } else if intents[bird].action.walks {
    moves[bird] = walk(edit ground, intents, bird, heading)
  }
}

fn find_partner(
  ground: Ice,
  intents: [Intent],
  moves: [Move],
  bird: Bird,
  heading: Heading,
) -> Bird? {
  proved require intents.size == colony_size and moves.size == colony_size
  claim result == fair_play.partner(Crowd { spots: ground.spots, moves }, intents, heading, bird)
  claim if result is some(partner) {
    intents[bird].action.squeezes
      and intents[partner].action == :make_room
      and ground.spots[bird].touches(ground.spots[partner])
  }

  (intent, spot) = (intents[bird], ground.spots[bird])
  if not intent.action.squeezes { return none }
  var making_room: Touch = [none; 6]
  for side in 0..6 {
    other = ground.occupant(spot.beside(side)) else continue
    if intents[other].action == :make_room and moves[other] is :stayed {
      making_room[side] = intents[other].warmth
    }
  }

  side = try footwork.side_to_squeeze(intent.action, intent.warmth, heading, making_room)
  ground.occupant(spot.beside(side))
}

// The bird feels its way along the edge, and stops at the first spot that's snugger than its own.
fn walk(edit ground: Ice, intents: [Intent], bird: Bird, heading: Heading) -> Move {
  proved require intents.size == colony_size
  claim if one_piece.holds(old ground.spots) { one_piece.holds(ground.spots) }
  claim fair_play.is_its_walk(old ground.spots, intents, heading, bird, result, ground.spots[bird])
  claim result.is_part_of(intents[bird].action)
  claim every other: Bird {
    (other == bird and result is :walked(_)) or ground.spots[other] == old ground.spots[other]
  }

  var spot = ground.spots[bird], path = List<Spot>()
  at_home = touch_at(ground, intents, spot, bird)
  var step: Step = footwork.first_step(intents[bird].action, heading, at_home) else return :stayed
  to_beat = footwork.snugness(at_home, heading)
  spec route = fair_play.walk_on(ground.spots, intents, heading, bird, [], step)
  for taken in 0..longest_walk {
    invariant path.size == taken and spot == (path.last() else ground.spots[bird])
    invariant ground.spots[bird].leads_along(path)
    invariant step.hugs_the_edge(fair_play.touch_around(ground.spots, intents, bird, spot))
    invariant route == fair_play.walk_on(ground.spots, intents, heading, bird, path, step)

    spot = spot.beside(step.side)

    // Only its own spot can be taken, when it has gone all the way around a hole.
    if ground.occupant(spot) is not none { break }
    path.push(spot)
    touch = touch_at(ground, intents, spot, bird)

    // It still touches the bird that it has just stepped past.
    prove touch[hex.turned(step.side, 2 * step.flipper.sixths)] is not none
    if footwork.snugness(touch, heading) > to_beat {
      ground.move(bird, spot)
      proof one_piece.holds_after_a_walk(old ground.spots, ground.spots, bird, at_home)
      return :walked(path)
    }

    step = step.next(touch) else panic("the spot that a walker has just left is free")
  }

  :turned_back
}

fn touch_at(ground: Ice, intents: [Intent], spot: Spot, walker: Bird) -> Touch {
  proved require intents.size == colony_size
  claim result == fair_play.touch_around(ground.spots, intents, walker, spot)
  claim one_piece.is_felt(ground.spots, walker, spot, result)

  var touch: Touch = [none; 6]
  for side in 0..6 {
    other = ground.occupant(spot.beside(side)) else continue
    if other != walker { touch[side] = intents[other].warmth }
  }

  touch
}

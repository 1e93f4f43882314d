// What must never happen to a bird in a turn. These look only at where the birds start and end, so
// they'd catch a mistake that shuffle.stet and fair_play.stet shared. None of this is run.
import ./fair_play { Crowd, History, is_a_go }
import ./footwork
import ./hex { Side, Spot }
import ./ice { Bird, colony_size }
import ./shuffle { Intent, Move }
import ./wind { Heading }

part proofs/no_harm

// No bird jumps. Two that swap were touching and each names the other, and a walk has no gaps.
pub spec fn gets_there_on_foot(start: [Spot], end: Crowd, bird: Bird) -> Bool {
  require start.size == colony_size and end.is_whole()

  (from, to) = (start[bird], end.spots[bird])
  match end.moves[bird] {
    :stayed | :turned_back => to == from
    :squeezed_past(other) =>
      from.touches(to) and to == start[other] and end.moves[other] == :gave_way(bird)
    :gave_way(other) =>
      from.touches(to) and to == start[other] and end.moves[other] == :squeezed_past(bird)
    :walked(path) => path.size <= 20 and from.leads_along(path) and path.last() == to
  }
}

// No bird is left out while a place that it wanted goes spare all turn.
pub spec fn wastes_no_room(
  start: [Spot],
  moves: [Move],
  intents: [Intent],
  heading: Heading,
  bird: Bird,
) -> Bool {
  require start.size == colony_size and moves.size == colony_size and intents.size == colony_size

  own = intents[bird]
  every other: Bird {
    every side: Side {
      if start[other] == start[bird].beside(side)
          and intents[other].action == :make_room
          and moves[other] is :stayed
          and footwork.wants(own.action, own.warmth, heading, side, intents[other].warmth) {
        moves[bird] is :squeezed_past(_)
      }
    }
  }
}

pub proof fn follows_from_fair_play(
  start: [Spot],
  end: Crowd,
  intents: [Intent],
  heading: Heading,
  order: [Bird],
) {
  require fair_play.is_played_out(start, end, intents, heading, order)
    and intents.size == colony_size
  claim start.size == colony_size and end.is_whole()
  claim every bird: Bird { gets_there_on_foot(start, end, bird) }
  claim every bird in order { wastes_no_room(start, end.moves, intents, heading, bird) }

  prove every history: History {
    if history.is_fair(start, intents, heading, order) and history.crowds.last() == end {
      end.is_whole()
        and every bird: Bird { gets_there_on_foot(start, end, bird) }
        and every bird in order { wastes_no_room(start, end.moves, intents, heading, bird) }
    }
  } by {
    harmless_so_far(history, start, intents, heading, order, order.size)
  }
}

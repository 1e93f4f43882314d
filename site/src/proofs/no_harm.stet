// The proof goes by induction on the goes of a turn.
part of no_harm

proof fn harmless_so_far(
  history: History,
  start: [Spot],
  intents: [Intent],
  heading: Heading,
  order: [Bird],
  goes: Int,
) {
  require history.is_fair(start, intents, heading, order)
    and intents.size == colony_size
    and 0 <= goes <= order.size
  claim history.crowds[goes].is_whole()
  claim every bird: Bird { gets_there_on_foot(start, history.crowds[goes], bird) }
  claim every bird: Bird {
    if order[..goes].has(bird) or history.crowds[goes].moves[bird] is not :stayed {
      wastes_no_room(start, history.crowds[goes].moves, intents, heading, bird)
    }
  }

  decreases goes

  if goes == 0 { return }
  harmless_so_far(history, start, intents, heading, order, goes - 1)
  (was, now, mover) = (history.crowds[goes - 1], history.crowds[goes], order[goes - 1])
  a_go_is_on_foot(start, was, now, intents, heading, mover)
  prove every bird: Bird {
    if order[..goes].has(bird) or now.moves[bird] is not :stayed {
      wastes_no_room(start, now.moves, intents, heading, bird)
    }
  } by {
    a_go_wastes_no_room(start, was, now, intents, heading, mover, bird)
  }
}

proof fn a_go_is_on_foot(
  start: [Spot],
  was: Crowd,
  now: Crowd,
  intents: [Intent],
  heading: Heading,
  mover: Bird,
) {
  require start.size == colony_size and is_a_go(was, now, intents, heading, mover)
  require every bird: Bird { gets_there_on_foot(start, was, bird) }
  claim every bird: Bird { gets_there_on_foot(start, now, bird) }

  if was.moves[mover] is not :stayed { return }
  prove gets_there_on_foot(start, was, mover)
}

proof fn a_go_wastes_no_room(
  start: [Spot],
  was: Crowd,
  now: Crowd,
  intents: [Intent],
  heading: Heading,
  mover: Bird,
  bird: Bird,
) {
  require start.size == colony_size and is_a_go(was, now, intents, heading, mover)
  require every other: Bird { ice.bird_on(was.spots, was.spots[other]) == other }
  require every other: Bird {
    if was.moves[other] is :stayed { was.spots[other] == start[other] }
  }

  require wastes_no_room(start, was.moves, intents, heading, bird)
    or (was.moves[bird] is :stayed and (bird == mover or now.moves[bird] is not :stayed))
  claim wastes_no_room(start, now.moves, intents, heading, bird)
}

// What the moving part of a turn has to come to. None of this is run: shuffle.stet is proved to
// match it. It's written over plain lists, so that it can be said of a night's record too.
import ./footwork { Step, snugness }
import ./hex { Side, Spot }
import ./ice { Bird, colony_size }
import ./senses { Touch }
import ./shuffle { Intent, Move }
import ./warmth { Warmth }
import ./wind { Heading }

// Where each bird stands partway through a turn, and what it has done so far.
pub spec data Crowd { spots: [Spot], moves: [Move] }

// Every bird is there, on a spot of its own.
pub spec fn Crowd.is_whole(self) -> Bool {
  @spots.size == colony_size
    and @moves.size == colony_size
    and every bird: Bird { ice.bird_on(@spots, @spots[bird]) == bird }
}

// `end` is what comes of giving each bird in `order` its go, and of nothing else.
pub spec fn is_played_out(
  start: [Spot],
  end: Crowd,
  intents: [Intent],
  heading: Heading,
  order: [Bird],
) -> Bool {
  any history: History {
    history.is_fair(start, intents, heading, order) and history.crowds.last() == end
  }
}

// The crowd at the start, and then after each go.
pub spec data History { crowds: [Crowd] }

pub spec fn History.is_fair(
  self,
  start: [Spot],
  intents: [Intent],
  heading: Heading,
  order: [Bird],
) -> Bool {
  @crowds.size == order.size + 1
    and @crowds[0].is_whole()
    and @crowds[0].spots == start
    and every move in @crowds[0].moves { move is :stayed }
    and every at, bird in order {
      is_a_go(@crowds[at], @crowds[at + 1], intents, heading, bird)
    }
}

// A bird that hasn't already given way has to swap if it can, and otherwise to walk if it can.
pub spec fn is_a_go(
  start: Crowd,
  end: Crowd,
  intents: [Intent],
  heading: Heading,
  bird: Bird,
) -> Bool {
  if not (start.is_whole() and end.is_whole() and intents.size == colony_size) { return false }
  if start.moves[bird] is not :stayed { return end == start }
  if partner(start, intents, heading, bird) is some(other) {
    return start.spots[bird].touches(start.spots[other])
      and end.moves[bird] == :squeezed_past(other)
      and end.spots[bird] == start.spots[other]
      and end.moves[other] == :gave_way(bird)
      and end.spots[other] == start.spots[bird]
      and only_changes(start, end, bird, other)
  }

  is_its_walk(start.spots, intents, heading, bird, end.moves[bird], end.spots[bird])
    and only_changes(start, end, bird, bird)
}

spec fn only_changes(start: Crowd, end: Crowd, a: Bird, b: Bird) -> Bool {
  require start.is_whole() and end.is_whole()

  every other: Bird {
    other == a
      or other == b
      or (end.spots[other] == start.spots[other] and end.moves[other] == start.moves[other])
  }
}

// The neighbor that a bird has to swap with, if there is one.
pub spec fn partner(crowd: Crowd, intents: [Intent], heading: Heading, bird: Bird) -> Bird? {
  require crowd.is_whole() and intents.size == colony_size
  claim if result is some(other) {
    intents[other].action == :make_room and crowd.moves[other] is :stayed
  }

  (own, spot) = (intents[bird], crowd.spots[bird])
  side = try footwork.side_to_squeeze(
    own.action,
    own.warmth,
    heading,
    offers_around(crowd, intents, spot),
  )
  ice.bird_on(crowd.spots, spot.beside(side))
}

pub spec fn offers_around(crowd: Crowd, intents: [Intent], spot: Spot) -> Touch {
  require crowd.is_whole() and intents.size == colony_size
  claim every side: Side { result[side] == offer_on(crowd, intents, spot.beside(side)) }

  [
    offer_on(crowd, intents, spot.beside(0)),
    offer_on(crowd, intents, spot.beside(1)),
    offer_on(crowd, intents, spot.beside(2)),
    offer_on(crowd, intents, spot.beside(3)),
    offer_on(crowd, intents, spot.beside(4)),
    offer_on(crowd, intents, spot.beside(5)),
  ]
}

// The warmth of the bird on this spot, if it's making room and hasn't yet given way.
pub spec fn offer_on(crowd: Crowd, intents: [Intent], spot: Spot) -> Warmth? {
  require crowd.is_whole() and intents.size == colony_size

  other = try ice.bird_on(crowd.spots, spot)
  if intents[other].action == :make_room and crowd.moves[other] is :stayed {
    intents[other].warmth
  } else {
    none
  }
}

// Whether `move`, ending on `to`, is what comes of this bird's trying the edge.
pub spec fn is_its_walk(
  spots: [Spot],
  intents: [Intent],
  heading: Heading,
  bird: Bird,
  move: Move,
  to: Spot,
) -> Bool {
  require spots.size == colony_size and intents.size == colony_size

  home = spots[bird]
  step = footwork.first_step(
    intents[bird].action,
    heading,
    touch_around(spots, intents, bird, home),
  ) else return move is :stayed and to == home
  route =
    walk_on(spots, intents, heading, bird, [], step) else return move is :turned_back and to == home
  move is :walked(path)
    and path == route
    and path.size <= 20
    and home.leads_along(path)
    and path.last() == to
}

// The whole route of a walker that has come by `path` and now takes `step`, or none if it turns
// back.
pub spec fn walk_on(
  spots: [Spot],
  intents: [Intent],
  heading: Heading,
  bird: Bird,
  path: [Spot],
  step: Step,
) -> [Spot]? {
  require spots.size == colony_size and intents.size == colony_size
  decreases 20 - path.size

  home = spots[bird]
  spot = (path.last() else home).beside(step.side)
  if path.size >= 20 or spot == home { return none }
  touch = touch_around(spots, intents, bird, spot)
  if snugness(touch, heading) > snugness(touch_around(spots, intents, bird, home), heading) {
    return path + [spot]
  }

  walk_on(spots, intents, heading, bird, path + [spot], try step.next(touch))
}

// All that a bird is told of the others while it's on `spot`.
pub spec fn touch_around(spots: [Spot], intents: [Intent], bird: Bird, spot: Spot) -> Touch {
  require spots.size == colony_size and intents.size == colony_size
  claim every side: Side {
    result[side] == warmth_on(spots, intents, bird, spot.beside(side))
  }

  [
    warmth_on(spots, intents, bird, spot.beside(0)),
    warmth_on(spots, intents, bird, spot.beside(1)),
    warmth_on(spots, intents, bird, spot.beside(2)),
    warmth_on(spots, intents, bird, spot.beside(3)),
    warmth_on(spots, intents, bird, spot.beside(4)),
    warmth_on(spots, intents, bird, spot.beside(5)),
  ]
}

pub spec fn warmth_on(spots: [Spot], intents: [Intent], bird: Bird, spot: Spot) -> Warmth? {
  require spots.size == colony_size and intents.size == colony_size

  other = try ice.bird_on(spots, spot)
  if other == bird { none } else { intents[other].warmth }
}

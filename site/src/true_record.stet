// What the record of a turn has to agree with: the manners, itself and the turn before. None of
// this is run. It's proved of every frame of every night.
import ./colony { Frame }
import ./fair_play { Crowd }
import ./hex { Side, Spot }
import ./ice { Bird, colony_size }
import ./manners { Rule }
import ./no_harm
import ./shuffle { Intent }
import ./warmth { Body }

// Every bird had one go, and did just what its first matching rule called for.
pub spec fn is_fair(frame: Frame, rules: [Rule]) -> Bool {
  any order: List<Bird> {
    order.size == colony_size
      and every bird: Bird { order.has(bird) }
      and fair_play.is_played_out(
        starts(frame),
        end(frame),
        intents(frame, rules),
        frame.gale.heading,
        order,
      )
  }
}

pub proof fn a_fair_turn_does_no_harm(frame: Frame, rules: [Rule], bird: Bird) {
  require is_fair(frame, rules)
  claim no_harm.gets_there_on_foot(starts(frame), end(frame), bird)
  claim no_harm.wastes_no_room(
    starts(frame),
    end(frame).moves,
    intents(frame, rules),
    frame.gale.heading,
    bird,
  )

  (start, last, meant, heading) =
    (starts(frame), end(frame), intents(frame, rules), frame.gale.heading)
  prove every order: List<Bird> {
    if order.has(bird) and fair_play.is_played_out(start, last, meant, heading, order) {
      no_harm.gets_there_on_foot(start, last, bird)
        and no_harm.wastes_no_room(start, last.moves, meant, heading, bird)
    }
  } by {
    no_harm.follows_from_fair_play(start, last, meant, heading, order)
  }
}

// Each bird felt the way that the gale was going, and just the birds that the record has beside it.
pub spec fn is_truly_felt(frame: Frame) -> Bool {
  every entry in frame.entries {
    entry.felt.wind.heading == frame.gale.heading and every side: Side {
      entry.felt.touch[side]
        == body_on(starts(frame), bodies(frame), entry.from.beside(side))?.warmth
    }
  }
}

// Each bird starts on the spot, and with the warmth and the wind, that the last turn left it.
pub spec fn carries_on(last: Frame, next: Frame) -> Bool {
  every bird: Bird {
    next.entries[bird].from == last.entries[bird].spot
      and next.entries[bird].felt.warmth == last.entries[bird].warmth
      and bodies(next)[bird] == weathered(last, bird)
  }
}

// What the gale makes of a bird, among those that the record has around it after the moves.
pub spec fn weathered(frame: Frame, bird: Bird) -> Body {
  entry = frame.entries[bird]
  around = bodies_around(end(frame).spots, bodies(frame), entry.spot)
  bodies(frame)[bird].weathered(around, frame.gale, entry.move is not :stayed)
}

pub spec fn starts(frame: Frame) -> [Spot] { frame.entries.map(entry => entry.from) }

pub spec fn end(frame: Frame) -> Crowd {
  Crowd {
    spots: frame.entries.map(entry => entry.spot),
    moves: frame.entries.map(entry => entry.move),
  }
}

pub spec fn intents(frame: Frame, rules: [Rule]) -> [Intent] {
  frame.entries.map(entry => Intent {
    action: manners.action_for(rules, entry.felt),
    warmth: entry.felt.warmth,
  })
}

// The birds as they were at the start of the turn.
pub spec fn bodies(frame: Frame) -> [Body] {
  frame.entries.map(entry => Body { warmth: entry.felt.warmth, draft: entry.felt.wind.speed })
}

pub spec fn bodies_around(spots: [Spot], birds: [Body], spot: Spot) -> [Body?; 6] {
  require spots.size == colony_size and birds.size == colony_size
  claim every side: Side { result[side] == body_on(spots, birds, spot.beside(side)) }

  [
    body_on(spots, birds, spot.beside(0)),
    body_on(spots, birds, spot.beside(1)),
    body_on(spots, birds, spot.beside(2)),
    body_on(spots, birds, spot.beside(3)),
    body_on(spots, birds, spot.beside(4)),
    body_on(spots, birds, spot.beside(5)),
  ]
}

pub spec fn body_on(spots: [Spot], birds: [Body], spot: Spot) -> Body? {
  require spots.size == colony_size and birds.size == colony_size

  birds[try ice.bird_on(spots, spot)]
}

// Tells one bird's night, in chapters and in figures, from its record, which has an entry for each
// turn.
import ./colony { Entry }
import ./names
import ./storms { minutes_in_a_turn }
import ./warmth { Band, chilled_below, freezing_below }
import ./wind

// `turn` is how many turns were over when it happened.
pub data Chapter { turn: Int, text: Text }

pub fn chapters(name: Str, life: [Entry], ends_inside: Bool) -> List<Chapter> {
  require life.size > 0

  possible: List<Chapter?> = [
    dusk(name, life),
    first_walk(name, life),
    first_welcome(name, life),
    first_kindness(name, life),
    longest_wait(name, life, ends_inside),
    longest_rest(name, life, ends_inside),
    worst_gust(name, life),
    lowest_point(name, life),
    dawn(name, life),
  ]
  possible.filter_map(chapter => chapter).sorted_by(chapter => chapter.turn)
}

fn dusk(name: Str, life: [Entry]) -> Chapter {
  felt = life[0].felt
  place = match (felt.is_inside(), felt.is_in_wind()) {
    (true, _) => "tucked inside the huddle"
    (false, true) => "on the windward edge, with nothing to hide behind"
    (false, false) => "on the edge, but out of the wind"
  }

  Chapter { turn: 0, text: "Dusk finds {name} {place}." }
}

fn first_walk(name: Str, life: [Entry]) -> Chapter? {
  for turn, entry in life {
    :walked(path) = entry.move else continue
    steps = path.size.with_noun("step", "steps")
    opening = match life[..turn].count(earlier => earlier.move is :turned_back) {
      0 => "{name} sets off on a first walk, and"
      tries => "After {tries.with_noun("walk", "walks")} for nothing, {name}"
    }

    return Chapter { turn, text: "{opening} finds a snugger spot {steps} away." }
  }

  none
}

fn first_welcome(name: Str, life: [Entry]) -> Chapter? {
  for turn, entry in life {
    :squeezed_past(other) = entry.move else continue
    return Chapter { turn, text: "{names.full(other)} is the first to make room for {name}." }
  }

  none
}

fn first_kindness(name: Str, life: [Entry]) -> Chapter? {
  for turn, entry in life {
    :gave_way(other) = entry.move else continue
    return Chapter { turn, text: "{name} steps aside to let {names.full(other)} by." }
  }

  none
}

fn longest_wait(name: Str, life: [Entry], ends_inside: Bool) -> Chapter? {
  (turn, length) = try longest_stretch(life, entry => not entry.felt.is_inside())
  if length == life.size {
    ending = if ends_inside { "It only comes with the dawn" } else { "It never comes" }
    return Chapter { turn, text: "{name} waits for a turn inside. {ending}." }
  }

  Chapter {
    turn,
    text: "The longest wait begins: {duration(length)} on the edge, without a break.",
  }
}

fn longest_rest(name: Str, life: [Entry], ends_inside: Bool) -> Chapter? {
  (turn, length) = try longest_stretch(life, entry => entry.felt.is_inside())
  if length == life.size {
    ending = if ends_inside { "never takes a turn on the edge" } else { "stays inside until dawn" }
    return Chapter { turn, text: "{name} {ending}." }
  }

  Chapter {
    turn,
    text: "There are feathers on every side. {name}'s longest turn inside lasts {duration(length)}.",
  }
}

// The change in the wind's direction that did most to take away the bird's shelter.
fn worst_gust(name: Str, life: [Entry]) -> Chapter? {
  var worst: Chapter? = none, sharpest_rise = 0

  // A new wind takes a turn to work its way into the huddle.
  for turn in 1..life.size - 1 {
    (before, after) = (life[turn].felt, life[turn + 1].felt)
    has_swung = before.wind.heading != life[turn - 1].felt.wind.heading
    rise = after.wind.speed - before.wind.speed
    if has_swung and not before.is_in_wind() and after.is_in_wind() and rise > sharpest_rise {
      source = wind.source(before.wind.heading)
      worst = Chapter { turn, text: "The wind shifts, and catches {name} from the {source}." }
      sharpest_rise = rise
    }
  }

  worst
}

fn lowest_point(name: Str, life: [Entry]) -> Chapter? {
  require life.size > 0

  warmths = [life[0].felt.warmth] + life.map(entry => entry.warmth)
  lowest = try warmths.min()
  if lowest >= chilled_below { return none }
  turn = try warmths.find(lowest)
  state = "{Band.of(lowest).label}, and comfort is down to {warmth.comfort(lowest)}"
  Chapter { turn, text: "This is the worst of it. {name} is {state}." }
}

fn dawn(name: Str, life: [Entry]) -> Chapter {
  ending = match Band.of(life[life.size - 1].warmth) {
    :freezing => "is too cold to look up"
    :chilled => "is shivering, but still standing"
    :cozy => "shakes off the snow, quite cozy"
    :too_warm => "is steaming gently"
  }

  Chapter { turn: life.size, text: "The sun comes up. {name} {ending}." }
}

// Returns where the longest run of such turns starts, and its length.
fn longest_stretch(life: [Entry], counts: fn(Entry) -> Bool) -> (Int, Int)? {
  var start = 0, longest = 0, length = 0
  for turn, entry in life {
    length = if counts(entry) { length + 1 } else { 0 }
    if length > longest { (start, longest) = (turn + 1 - length, length) }
  }

  if longest == 0 { none } else { (start, longest) }
}

// The figures that stand beside the chapters

pub fn turns_inside(life: [Entry]) -> Int { life.count(entry => entry.felt.is_inside()) }

pub fn times_given_room(life: [Entry]) -> Int {
  life.count(entry => entry.move is :squeezed_past(_))
}

// A turn counts if the bird ends it freezing, and the first also counts if it's freezing at dusk.
pub fn turns_freezing(life: [Entry]) -> Int {
  require life.size > 0

  first = if min(life[0].felt.warmth, life[0].warmth) < freezing_below { 1 } else { 0 }
  first + life[1..].count(entry => entry.warmth < freezing_below)
}

// Only the chapter on a bird's lowest point ever calls it freezing.
pub proof fn freezing_agrees_with_the_story(name: Str, life: [Entry]) {
  require life.size > 0
  claim (turns_freezing(life) > 0)
    == (lowest_point(name, life) is some(chapter)
      and chapter.text.starts_with("This is the worst of it. {name} is freezing"))
}

pub fn duration(turns: Int) -> Text {
  minutes = turns * minutes_in_a_turn
  if minutes < 60 { return "{minutes} min" }
  if minutes % 60 == 0 { "{minutes / 60} h" } else { "{minutes / 60} h {minutes % 60} min" }
}

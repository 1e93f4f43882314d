import ./hex { Spot }
import ./manners { Rule }
import ./night { Night }
import ./senses { Senses, Touch }
import ./shuffle { Move }
import ./storms { Storm }
import ./warmth { Warmth }
import ./wind { Heading, Speed, Wind }

fn moment(
  is_inside: Bool,
  after: Warmth,
  move: Move = :stayed,
  heading: Heading = 0,
  speed: Speed = 0,
) -> Entry {
  spot = Spot { column: 0, row: 0 }
  touch: Touch = if is_inside { [7000; 6] } else { [none; 6] }
  felt = Senses { warmth: 7000, wind: Wind { heading, speed }, touch }
  Entry { from: spot, felt, move, spot, warmth: after }
}

fn told(life: [Entry]) -> List<Text> {
  ends_inside = life[life.size - 1].felt.is_inside()
  chapters("Bo", life, ends_inside).map(chapter => "{chapter.turn} {chapter.text}")
}

test "an eventful night is told in order" {
  spot = Spot { column: 0, row: 0 }
  life = [
    moment(false, 5000, move: :squeezed_past(0)),
    moment(true, 6000),
    moment(true, 7000, move: :gave_way(1)),
    moment(false, 4000, heading: 6),
    moment(false, 2400, heading: 6, speed: 70),
    moment(false, 2500, heading: 6, speed: 70),
    moment(false, 3500, move: :walked([spot, spot, spot]), heading: 6),
  ]
  expect told(life) == [
    "0 Dusk finds Bo on the edge, but out of the wind.",
    "0 Pip Snowfoot is the first to make room for Bo.",
    "1 There are feathers on every side. Bo's longest turn inside lasts 8 min.",
    "2 Bo steps aside to let Mabel Waddles by.",
    "3 The longest wait begins: 16 min on the edge, without a break.",
    "3 The wind shifts, and catches Bo from the east.",
    "5 This is the worst of it. Bo is freezing, and comfort is down to 10.",
    "6 Bo sets off on a first walk, and finds a snugger spot 3 steps away.",
    "7 The sun comes up. Bo is shivering, but still standing.",
  ]
}

test "a walk isn't called the first if the bird has already been out and back" {
  spot = Spot { column: 0, row: 0 }
  in_vain = moment(false, 7000, move: :turned_back)
  expect told([in_vain, in_vain, moment(false, 7000, move: :walked([spot]))])
    .has("2 After 2 walks for nothing, Bo finds a snugger spot 1 step away.")
}

test "a bird that's shut out all night" {
  expect told([moment(false, 0, speed: 60), moment(false, 0, speed: 60)]) == [
    "0 Dusk finds Bo on the windward edge, with nothing to hide behind.",
    "0 Bo waits for a turn inside. It never comes.",
    "1 This is the worst of it. Bo is freezing, and comfort is down to 0.",
    "2 The sun comes up. Bo is too cold to look up.",
  ]
}

test "a bird that's coldest at dusk has its worst moment then" {
  var first = moment(false, 3500)
  first.felt.warmth = 2400
  expect told([first, moment(false, 7000)])
    .has("0 This is the worst of it. Bo is freezing, and comfort is down to 10.")
}

test "a bird that never freezes has its own state and comfort at its worst" {
  expect told([moment(false, 4400), moment(false, 7000)])
    .has("1 This is the worst of it. Bo is chilled, and comfort is down to 60.")
}

test "a bird that's warm all night has no low point" {
  expect told([moment(true, 6000), moment(true, 9000)]) == [
    "0 Dusk finds Bo tucked inside the huddle.",
    "0 Bo never takes a turn on the edge.",
    "2 The sun comes up. Bo is steaming gently.",
  ]
}

expect [0, 14, 15, 38].map(duration) == ["0 min", "56 min", "1 h", "2 h 32 min"]

test "every bird's story agrees with its night" (storm: Storm, rules: [Rule; 3]) {
  set_time_limit(5m)
  night = Night(storm, rules)
  at_dawn = Set.of(night.frames[179].entries.map(entry => entry.spot))
  for bird in 0..300 {
    life = night.life(bird)
    ends_inside = every side in 0..6 { at_dawn.has(life[179].spot.beside(side)) }

    // These have all 181 times that the clock can show.
    inside = life.map(entry => entry.felt.is_inside()) + [ends_inside]
    warmths = life.map(entry => entry.felt.warmth) + [life[179].warmth]

    tale = chapters("Bo", life, night.frames[179].ends_inside(bird))
    expect (turn_of(tale, "It never comes") is none) == inside.has(true)
    expect (turn_of(tale, "never takes a turn on the edge") is none) == inside.has(false)
    if turn_of(tale, "the worst of it") is some(turn) {
      expect warmths[turn] == warmths.min() and warmths[turn] < 6000
    } else {
      expect warmths.all(amount => amount >= 6000)
    }

    expect (turn_of(tale, "freezing") is none) == (turns_freezing(life) == 0)
    if turn_of(tale, "first walk") is some(turn) {
      expect life.find_where(entry => entry.move is :walked(_) | :turned_back) == turn
    }

    expect turn_of(tale, "first to make room")
      == life.find_where(entry => entry.move is :squeezed_past(_))
  }
}

type NearFreezing = Int where 2998 <= it <= 3002

// `warmths` has dusk's, and then the one at the end of each turn.
fn life_of(warmths: [Warmth]) -> List<Entry> {
  var life = warmths[1..].map(after => moment(false, after))
  for turn, edit entry in life { entry.felt.warmth = warmths[turn] }
  life
}

test "a bird has time freezing just when its story says so" (warmths: [NearFreezing; 4]) {
  life = life_of(warmths.map(amount => amount))
  expect (turns_freezing(life) > 0) == told(life).any(line => line.contains("freezing"))
}

test "freezing at dusk counts the first turn once, and a later turn counts only by how it ends" {
  expect turns_freezing(life_of([2999, 3000, 3000])) == 1
  expect turns_freezing(life_of([2999, 2999, 3000])) == 1
  expect turns_freezing(life_of([3000, 2999, 3000])) == 1
  expect turns_freezing(life_of([2999, 3000, 2999, 3000])) == 2
  expect turns_freezing(life_of([2999, 2999, 2999, 2999])) == 3
}

fn turn_of(tale: [Chapter], words: Str) -> Int? {
  tale.first_where(chapter => chapter.text.contains(words))?.turn
}

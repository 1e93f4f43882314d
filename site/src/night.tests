import ./hex { Spot }
import ./wind

const walk = Rule { feeling: :chilled, place: :anywhere, action: :walk_downwind }
const share = Rule { feeling: :too_warm, place: :anywhere, action: :make_room }

test "with no manners, most birds are cozy but the score is dreadful" {
  night = Night(:first_snow, [])
  expect night.average_comfort() > 75 and night.score() < 5
  expect night.life(night.coldest).all(entry => not entry.felt.is_inside())
}

test "with good manners, every bird gets a turn inside" {
  night = Night(:first_snow, [walk, share])
  expect night.score() > 40
  for bird in 0..300 { expect night.life(bird).any(entry => entry.felt.is_inside()) }
}

test "the score is the least of three hundred comforts, worked out from the record" {
  night = Night(each(Storm.turncoat, Storm.white_howl), [share, walk])
  var sums = List.filled(300, 0)
  for frame in night.frames {
    for bird, entry in frame.entries { sums[bird] += (entry.warmth / 40 - 50).clamp(0, 100) }
  }

  expect night.score() == sums.sorted()[0] / 180
  expect night.average_comfort() == sums.sum() / 54_000
}

test "of three birds that tie for coldest, the first is chosen, and leads the roll call" {
  night = Night(:white_howl, [Rule { feeling: :freezing, place: :sheltered, action: :walk_upwind }])
  expect [276, 278, 290].all(bird => night.totals[bird] == 0)
  expect night.coldest == 276 and night.ranking()[..3] == [276, 278, 290]
}

test "each turn has the storm's wind, and starts where the last one ended" {
  night = Night(:carousel, [walk])
  for turn in 1..180 {
    expect night.frames[turn].gale == Storm.carousel.wind(turn)
    for bird, entry in night.frames[turn].entries {
      earlier = night.frames[turn - 1].entries[bird]
      expect entry.from == earlier.spot and entry.felt.warmth == earlier.warmth
    }
  }
}

test "as the guide says, birds know the wind's heading at once, and feel its strength later" {
  night = Night(:white_howl, [walk, share])
  (before, lull, after) = (night.frames[44], night.frames[45], night.frames[46])
  expect storms.clock(45) == "21:00" and (before.gale.speed, lull.gale.speed) == (130, 35)
  expect lull.gale.heading != before.gale.heading
  expect lull.entries.all(entry => entry.felt.wind.heading == lull.gale.heading)
  expect night.frames[45..48].map(frame => frame.entries.count(entry => entry.felt.is_in_wind()))
    == [42, 23, 0]

  // Those that still feel the gale a turn later all have a bird to windward.
  for entry in after.entries.filter(entry => entry.felt.is_in_wind()) {
    expect any side in 0..6 {
      wind.exposure(side, lull.gale.heading) > 0 and entry.felt.touch[side] is not none
    }
  }
}

test "a rule's uses leave out the turns that an earlier rule took" {
  night = Night(:turncoat, [Rule { ..walk, feeling: :freezing }, walk, walk])
  felt = night.frames.flat_map(frame => frame.entries.map(entry => entry.felt.warmth))
  expect night.uses() == [felt.count(own => own < 3000), felt.count(own => 3000 <= own < 6000), 0]
}

// A plain flood fill, which shares nothing with the proof's fences.
fn birds_cut_off(frame: Frame) -> Int {
  var unreached = Set.of(frame.entries[1..].map(entry => entry.spot))
  var waiting: List<Spot> = [frame.entries[0].spot]
  while waiting.pop() is some(spot) {
    for side in 0..6 {
      if unreached.swap_remove(spot.beside(side)) { waiting.push(spot.beside(side)) }
    }
  }

  unreached.size
}

fn is_in_a_tail(entry: Entry) -> Bool {
  sides = [0, 1, 2, 3, 4, 5].filter(side => entry.felt.touch[side] is not none)
  sides is [a, b] and 2 <= b - a <= 4
}

test "the huddle stays in one piece, even when it's drawn out into tails one bird wide" {
  night = Night(:white_howl, [Rule { ..walk, feeling: :anything }])
  expect night.frames[179].entries.count(is_in_a_tail) >= 20
  for frame in night.frames { expect birds_cut_off(frame) == 0 }
}

test "the huddle stays in one piece all night, with any kind of walk in any storm" {
  roam = Rule {
    feeling: :anything,
    place: :anywhere,
    action: each(:walk_downwind, :walk_upwind, :circle),
  }

  for frame in Night(Storm.all[each(0..4)], [share, roam]).frames {
    expect birds_cut_off(frame) == 0
  }
}

import ./senses { Touch }
import ./wind { Wind }

fn feel(own: Warmth, speed: u8, touch: Touch) -> Senses {
  Senses { warmth: own, wind: Wind { heading: 0, speed }, touch }
}

fn feelings(own: Warmth) -> List<Feeling> { Feeling.all.filter(feeling => feeling.fits(own)) }
fn places(felt: Senses) -> List<Place> { Place.all.filter(place => place.fits(felt)) }

test "each feeling begins where it should" {
  expect feelings(2999) == [:anything, :freezing, :chilled]
  expect feelings(3000) == [:anything, :chilled]
  expect feelings(5999) == [:anything, :chilled]
  expect feelings(6000) == [:anything, :cozy]
  expect feelings(7999) == [:anything, :cozy]
  expect feelings(8000) == [:anything, :cozy, :too_warm]
}

test "places depend on the neighbors and the wind, and not on a bird's own warmth" {
  expect places(feel(0, 39, [7000; 6])) == [:anywhere, :inside, :sheltered]
  expect places(feel(9000, 40, [none; 6])) == [:anywhere, :on_edge, :in_wind]
  expect places(feel(0, 0, [7000, 7000, 7000, 4000, 9000, none]))
    == [:anywhere, :on_edge, :sheltered, :by_chilled, :by_too_warm]
  expect places(feel(9000, 0, [100; 6]))
    == [:anywhere, :inside, :sheltered, :by_freezing, :by_chilled]
}

test "a manner fits only when both of its conditions do" {
  rule = Rule { feeling: :chilled, place: :in_wind, action: :circle }
  cases: List<(Warmth, u8)> = [(4000, 60), (4000, 10), (7000, 60), (7000, 10)]
  expect cases.map(((own, speed)) => rule.matches(feel(own, speed, [none; 6])))
    == [true, false, false, false]
}

test "the first rule that matches wins, and with none a bird stands still" {
  push = Rule { feeling: :freezing, place: :anywhere, action: :push_in }
  walk = Rule { feeling: :chilled, place: :in_wind, action: :walk_downwind }
  expect action_for([push, walk], feel(1000, 60, [none; 6])) == :push_in
  expect action_for([walk, push], feel(1000, 60, [none; 6])) == :walk_downwind
  expect action_for([push, walk], feel(4000, 60, [none; 6])) == :walk_downwind
  expect action_for([push, walk], feel(4000, 10, [none; 6])) == :stand_still
  expect action_for([], feel(1000, 60, [none; 6])) == :stand_still
}

test "each choice in the editor has the words that say what it does" {
  expect Feeling.all.map(feeling => feeling.label).join(", ")
    == "feeling anything, freezing, chilled or colder, cozy or warmer, too warm"
  expect Place.all.map(place => place.label).join(", ")
    == "anywhere, on the edge, inside, in the wind, out of the wind, "
      + "by a freezing bird, by a chilled bird, by a too-warm bird"
  expect Action.all.map(choice => choice.label).join(", ")
    == "stand still, walk downwind, walk upwind, circle the huddle, push toward warmth, make room"
}

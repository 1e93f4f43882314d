import ./manners { Action, Feeling, Place, Rule }
import ./night { Night }

expect [0, 39, 40, 64, 65, 78, 100].map(score => stars(:first_snow, score)) == [0, 0, 1, 1, 2, 3, 3]
expect next_mark(:first_snow, 40) == 65 and next_mark(:first_snow, 78) is none

// A best is saved without stars, so moving a mark would give or take stars that were won long ago.
test "each storm's stars begin exactly at its marks" {
  (storm, expected) = each(
    (Storm.first_snow, [40, 65, 78]),
    (Storm.turncoat, [35, 55, 70]),
    (Storm.carousel, [30, 45, 60]),
    (Storm.white_howl, [25, 38, 50]),
  )
  for won, mark in expected {
    expect (stars(storm, mark - 1), stars(storm, mark)) == (won, won + 1)
    expect next_mark(storm, mark - 1) == mark and next_mark(storm, mark) == expected.get(won + 1)
  }
}

test headline {
  0 => "Left out in the cold"
  1 => "The colony scrapes through"
  2 => "The warmth gets shared"
  3 => "Impeccable manners"
}

fn rule(feeling: Feeling, place: Place, action: Action) -> Rule { Rule { feeling, place, action } }

// These are spoilers.
fn solution(storm: Storm) -> List<Rule> {
  match storm {
    :first_snow => [rule(:cozy, :inside, :make_room), rule(:chilled, :by_chilled, :walk_downwind)]
    :turncoat | :carousel => [
      rule(:freezing, :on_edge, :walk_downwind),
      rule(:cozy, :inside, :make_room),
      rule(:anything, :anywhere, :push_in),
    ]
    :white_howl => [
      rule(:cozy, :anywhere, :make_room),
      rule(:freezing, :by_freezing, :walk_downwind),
      rule(:anything, :anywhere, :push_in),
    ]
  }
}

test "three stars can be won in every storm, and standing still wins none" {
  storm = Storm.all[each(0..4)]
  expect stars(storm, Night(storm, solution(storm)).score()) == 3
  expect stars(storm, Night(storm, []).score()) == 0
}

test "the starting manners win one star in the first storm, and no others" {
  expect Storm.all.map(storm => stars(storm, Night(storm, manners.starter).score())) == [1, 0, 0, 0]
}

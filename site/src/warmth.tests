expect [0, 2000, 3000, 5999, 6000, 10_000].map(warmth => comfort(warmth))
  == [0, 0, 25, 99, 100, 100]

const westerly = Wind { heading: 0, speed: 60 }
const cozy = Body { warmth: 7000, draft: 0 }

test "a bird alone takes the whole gale, and a bird in the middle warms up" {
  expect cozy.weathered([none; 6], westerly, false) == Body { warmth: 6225, draft: 60 }
  expect cozy.weathered([cozy; 6], westerly, false) == Body { warmth: 7065, draft: 0 }
}

test "only the neighbors that are upwind give shelter" {
  expect cozy.weathered([none, none, cozy, cozy, cozy, none], westerly, false).draft == 0
  expect cozy.weathered([cozy, cozy, none, none, none, cozy], westerly, false).draft == 60
}

test "half of the wind gets past each row" {
  front = Body { warmth: 7000, draft: 60 }
  expect cozy.weathered([cozy, cozy, front, front, front, cozy], westerly, false).draft == 30
}

test "moving costs heat, and warm neighbors share theirs" {
  hot = Body { warmth: 9000, draft: 0 }
  expect cozy.weathered([cozy; 6], westerly, true).warmth == 7035
  expect cozy.weathered([hot; 6], westerly, false).warmth == 7185
}

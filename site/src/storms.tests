expect clock(0) == "18:00"
expect clock(89) == "23:56"
expect clock(90) == "00:00"
expect clock(turns_in_a_night) == "06:00"

test "every storm blows from at least four directions" {
  for storm in Storm.all {
    var seen = Set<Heading>()
    for turn in 0..turns_in_a_night { seen.add(storm.wind(turn).heading) }
    expect seen.size >= 4
  }
}

test "the Turncoat swaps ends at eight o'clock" {
  expect wind.source(Storm.turncoat.wind(29).heading) == "west"
  expect wind.source(Storm.turncoat.wind(30).heading) == "east"
}

// Each hour's heading and speed. Links and saved bests rely on these never changing.
table hours(storm: Storm) -> Str {
  :first_snow => "0/50 0/55 0/55 1/60 1/60 1/60 2/60 2/60 2/60 3/60 3/55 3/50"
  :turncoat   => "0/65 0/70 6/70 6/75 1/70 1/75 7/70 7/75 3/70 3/75 9/70 9/65"
  :carousel   => "9/70 10/75 0/80 1/85 3/85 4/85 6/85 7/85 9/85 10/80 0/75 1/70"
  :white_howl => "6/80 7/110 7/130 9/35 4/120 4/140 3/130 0/35 10/130 10/140 11/130 1/100"
}

test "each storm blows as it always has, in every turn" {
  storm = Storm.all[each(0..4)]
  expected = hours(storm).split(' ').list()
  for turn in 0..180 {
    gale = storm.wind(turn)
    expect "{gale.heading}/{gale.speed}" == expected[turn / 15]
  }
}

expect clock(0) == "18:00"
expect clock(89) == "23:56"
expect clock(90) == "00:00"
expect clock(turns_in_a_night) == "06:00"

test "every storm blows from at least four directions" {
  for storm in Storm.all {
    var seen = Set<Heading>()
    for turn in 0..turns_in_a_night { seen.add(storm.wind(turn).heading) }
    expect seen.size >= 4
  }
}

test "the Turncoat swaps ends at eight o'clock" {
  expect wind.source(Storm.turncoat.wind(29).heading) == "west"
  expect wind.source(Storm.turncoat.wind(30).heading) == "east"
}

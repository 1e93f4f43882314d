// The blizzards. Each blows the same way every time, so only the manners can change a score.
import json { Json }
import ./wind { Heading, Speed, Wind }

// A night runs from six in the evening to six in the morning.
pub const turns_in_a_night = 180
pub const minutes_in_a_turn = 4

pub const turns_in_an_hour = 15

pub type Turn = Int where 0 <= it < turns_in_a_night

pub table Storm | title: Str   | forecast: Str {
  first_snow    | "First Snow" | "A steady west wind that creeps round to the north."
  turncoat      | "Turncoat"   | "It swaps ends without warning, and the lee becomes the front."
  carousel      | "Carousel"   | "It circles the colony all night, so no side stays safe."
  white_howl    | "White Howl" | "Savage gales from every quarter, with two short lulls."
}

pub Storm is Json

// The wind's heading in each hour of the night.
table headings(storm: Storm) -> [Heading; 12] {
  :first_snow => [0, 0, 0, 1, 1, 1, 2, 2, 2, 3, 3, 3]
  :turncoat   => [0, 0, 6, 6, 1, 1, 7, 7, 3, 3, 9, 9]
  :carousel   => [9, 10, 0, 1, 3, 4, 6, 7, 9, 10, 0, 1]
  :white_howl => [6, 7, 7, 9, 4, 4, 3, 0, 10, 10, 11, 1]
}

table speeds(storm: Storm) -> [Speed; 12] {
  :first_snow => [50, 55, 55, 60, 60, 60, 60, 60, 60, 60, 55, 50]
  :turncoat   => [65, 70, 70, 75, 70, 75, 70, 75, 70, 75, 70, 65]
  :carousel   => [70, 75, 80, 85, 85, 85, 85, 85, 85, 80, 75, 70]
  :white_howl => [80, 110, 130, 35, 120, 140, 130, 35, 130, 140, 130, 100]
}

pub fn Storm.wind(self, turn: Turn) -> Wind {
  hour = turn / turns_in_an_hour
  Wind { heading: headings(self)[hour], speed: speeds(self)[hour] }
}

// The time of day once this many turns are over.
pub fn clock(turns: Int) -> Text {
  minutes = 18 * 60 + turns * minutes_in_a_turn
  "{(minutes / 60 % 24).zero_pad(2)}:{(minutes % 60).zero_pad(2)}"
}

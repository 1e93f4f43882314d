import ./hex { Side }

// The way that the wind is going, in twelfths of a circle clockwise from the east.
pub type Heading = Int where 0 <= it < 12

// A speed in kilometers an hour.
pub type Speed = Int where 0 <= it <= 200

pub data Wind { heading: Heading, speed: Speed }

// The angle between a side and a heading, from 0 to 180.
pub spec fn degrees_off(side: Side, heading: Heading) -> Int {
  apart = (side * 60 - heading * 30).abs()
  min(apart, 360 - apart)
}

const cosines = [100, 87, 50, 0, -50, -87, -100, -87, -50, 0, 50, 87]

// How well a side lines up with a heading, from 100 for straight along it to -100 for against it.
pub fn alignment(side: Side, heading: Heading) -> Int { cosines[(side * 2 + 12 - heading) % 12] }

// How squarely the wind hits a side, from 0 to 100.
pub fn exposure(side: Side, heading: Heading) -> Int { max(0, -alignment(side, heading)) }

pub fn opposite(heading: Heading) -> Heading { (heading + 6) % 12 }

// A wind is named for where it comes from.
pub table source(heading: Heading) -> Str {
  0        => "west"
  1 or 2   => "northwest"
  3        => "north"
  4 or 5   => "northeast"
  6        => "east"
  7 or 8   => "southeast"
  9        => "south"
  10 or 11 => "southwest"
}

pub fn Wind.describe(self) -> Text { "{@speed} km/h from the {source(@heading)}" }

expect exposure(3, 0) == 100 and exposure(4, 0) == 50 and exposure(0, 0) == 0
expect exposure(4, 3) == 87 and exposure(5, 3) == 87 and source(3) == "north"

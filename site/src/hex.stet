// The ice is an endless grid of hexagons, so a bird can touch up to six others.

// A column runs east, and a row runs down to the south-south-east.
pub data Spot { column: Int, row: Int }

// Sides are counted clockwise from the east.
pub type Side = Int where 0 <= it < 6

pub fn Spot.beside(self, side: Side) -> Spot {
  claim @touches(result) and @side_of(result) == side

  match side {
    0 => Spot { column: @column + 1, row: @row }
    1 => Spot { column: @column, row: @row + 1 }
    2 => Spot { column: @column - 1, row: @row + 1 }
    3 => Spot { column: @column - 1, row: @row }
    4 => Spot { column: @column, row: @row - 1 }
    5 => Spot { column: @column + 1, row: @row - 1 }
  }
}

// This is worked out apart from `beside`, so that each checks the other.
pub spec fn Spot.touches(self, other: Spot) -> Bool {
  (across, down) = (other.column - @column, other.row - @row)
  across.abs() + down.abs() + (across + down).abs() == 2
}

pub spec fn Spot.side_of(self, other: Spot) -> Side? {
  claim (result is not none) == @touches(other)

  match (other.column - @column, other.row - @row) {
    (1, 0) => 0
    (0, 1) => 1
    (-1, 1) => 2
    (-1, 0) => 3
    (0, -1) => 4
    (1, -1) => 5
    else => none
  }
}

pub spec fn Spot.leads_along(self, path: [Spot]) -> Bool {
  every at, spot in path {
    (if at == 0 { self } else { path[at - 1] }).touches(spot)
  }
}

// Turns clockwise by sixths of a circle, or the other way for a negative number.
pub fn turned(side: Side, sixths: Int) -> Side { (side + sixths).floor_mod(6) }

// Every spot within `reach` columns and rows of the origin, with the nearest first.
pub fn spots_outward(reach: u8) -> List<Spot> {
  var spots = List<Spot>()
  for row in -Int(reach)..=Int(reach) {
    for column in -Int(reach)..=Int(reach) { spots.push(Spot { column, row }) }
  }

  spots.sorted_by(spot => spot.column * spot.column + spot.column * spot.row + spot.row * spot.row)
}

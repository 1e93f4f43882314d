// Which bird an arrow key leads to on the map.
import ./hex { Spot }

pub type Arrow = left | right | up | down

pub table Arrow.of(name: Str) -> Arrow? {
  "ArrowLeft"  => :left
  "ArrowRight" => :right
  "ArrowUp"    => :up
  "ArrowDown"  => :down
  else         => none
}

// Left and right go along a row, over any gaps. Up and down go to the nearest in the next row.
pub fn Arrow.next(self, spots: [Spot], from: Spot) -> Spot? {
  ahead = spots.filter(spot => match self {
    :left => spot.row == from.row and spot.column < from.column
    :right => spot.row == from.row and spot.column > from.column
    :up => spot.row == from.row - 1
    :down => spot.row == from.row + 1
  })

  ahead.min_by(spot => (upright_column(spot) - upright_column(from)).abs())
}

// The grid's own columns slant, and these zigzag straight down the picture.
fn upright_column(spot: Spot) -> Int { spot.column + spot.row.floor_div(2) }

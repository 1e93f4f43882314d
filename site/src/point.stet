import math { tau }
import ./hex { Spot }
import ./wind { Heading }

// A place in the picture, with y pointing south. On the ice, touching birds are 1 apart.
pub data Point { x: F64, y: F64 }

pub fn Point.of(spot: Spot) -> Point {
  Point { x: F64(spot.column) + F64(spot.row) / 2.0, y: F64(spot.row) * 0.75.sqrt() }
}

pub fn Point.along(heading: Heading) -> Point {
  angle = F64(heading) * tau / 12.0
  Point { x: angle.cos(), y: angle.sin() }
}

pub fn Point.toward(self, other: Point, part: F64) -> Point {
  Point { x: @x + (other.x - @x) * part, y: @y + (other.y - @y) * part }
}

pub fn Point.distance(self, other: Point) -> F64 { (other.x - @x).hypot(other.y - @y) }

test "each side of a spot is drawn the way that the matching wind blows" {
  (origin, side) = (Spot { column: 0, row: 0 }, each(0..6))
  expect Point.of(origin.beside(side)).distance(Point.along(side * 2)) < 0.001
}

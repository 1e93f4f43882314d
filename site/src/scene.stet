// Where each bird is drawn partway through a turn, and the camera that keeps them all in view.
import ./colony { Entry, Frame }
import ./ice { Bird }
import ./point { Point }
import ./wind { Wind }

// The canvas's size. A narrow screen crops it to the square in the middle.
pub const width = 1650.0
pub const height = 1100.0

// A walker's `trail` is the part of its path that it has covered.
pub data Figure { at: Point, warmth: F64, is_moving: Bool, trail: List<Point> }

// `center` is the place on the ice that's in the middle, and `zoom` is a bird's width in pixels.
pub data Scene { figures: List<Figure>, gale: Wind, center: Point, zoom: F64 }

// `part` is how much of the turn is over, from 0 to 1.
pub fn Scene.new(frame: Frame, part: F64) -> Scene {
  figures = frame.entries.map(entry => pose(entry, part))
  count = F64(figures.size)
  center = Point {
    x: figures.sum(figure => figure.at.x) / count,
    y: figures.sum(figure => figure.at.y) / count,
  }

  Scene { figures, gale: frame.gale, center, zoom: height / 2.0 / reach(figures, center) }
}

fn pose(entry: Entry, part: F64) -> Figure {
  eased = part * part * (3.0 - 2.0 * part)
  start = Point.of(entry.from)
  var trail = List<Point>()
  if entry.move is :walked(path) and 0.0 < part < 1.0 {
    trail = first_part([start] + path.map(spot => Point.of(spot)), eased)
  }

  Figure {
    at: trail.last() else sidestep(start, Point.of(entry.spot), eased),
    warmth: F64(entry.felt.warmth) + F64(entry.warmth - entry.felt.warmth) * part,
    is_moving: entry.move != :stayed and 0.0 < part < 1.0,
    trail,
  }
}

// Two birds that trade places each keep to their right, so they aren't drawn through each other.
fn sidestep(from: Point, to: Point, part: F64) -> Point {
  straight = from.toward(to, part)
  swerve = 1.3 * part * (1.0 - part)
  Point { x: straight.x - (to.y - from.y) * swerve, y: straight.y + (to.x - from.x) * swerve }
}

fn first_part(route: [Point], part: F64) -> List<Point> {
  steps = part * F64(route.size - 1)
  whole = steps.floor().to_int_clamped(0, route.size - 2)
  route[..whole + 1] + [route[whole].toward(route[whole + 1], steps - F64(whole))]
}

// How far the camera has to see. This is a soft maximum, which is never less than the farthest
// bird's distance, and doesn't twitch each time that one bird moves.
fn reach(figures: [Figure], center: Point) -> F64 {
  sharpness = 24.0
  total = figures.sum(figure => {
    max((figure.at.x - center.x).abs(), (figure.at.y - center.y).abs()).pow(sharpness)
  })

  (total + 11.0.pow(sharpness)).pow(1.0 / sharpness) + 1.2
}

pub fn Scene.to_pixels(self, place: Point) -> Point {
  Point {
    x: width / 2.0 + (place.x - @center.x) * @zoom,
    y: height / 2.0 + (place.y - @center.y) * @zoom,
  }
}

// Finds the bird at a point in the canvas's box, which the picture is scaled to cover.
pub fn Scene.bird_at(self, pointer: Point, box_width: F64, box_height: F64) -> Bird? {
  scale = max(box_width / width, box_height / height) * @zoom
  place = Point {
    x: @center.x + (pointer.x - box_width / 2.0) / scale,
    y: @center.y + (pointer.y - box_height / 2.0) / scale,
  }

  distances = @figures.map(figure => figure.at.distance(place))
  least = try distances.min()
  if least > 1.0 { return none }
  Bird.of(try distances.find(least))
}

// The ice under the colony, and the snow that blows over it.
import browser
import ./point { Point }
import ./scene { Scene, height, width }
import ./wind { Wind }

// A number from 0 to 1 that looks random, but is the same in every frame.
fn scatter(a: Int, b: Int) -> F64 {
  wrap((F64(a) * 12.9898 + F64(b) * 78.233).sin() * 43758.5453)
}

fn wrap(number: F64) -> F64 { number - number.floor() }

// The ridges are fixed to the ice, so they slide by when the huddle is on the march.
pub fn ridges(pen: CanvasRenderingContext2D, view: Scene) {
  spacing = 4.0
  reach = (width / 2.0 / view.zoom / spacing).to_int_clamped(0, 30) + 2
  middle_column = (view.center.x / spacing).to_int() else return
  middle_row = (view.center.y / spacing).to_int() else return
  pen.begin_path()
  for row in middle_row - reach..=middle_row + reach {
    for column in middle_column - reach..=middle_column + reach {
      at = view.to_pixels(Point {
        x: (F64(column) + scatter(column, row)) * spacing,
        y: (F64(row) + scatter(row, column + 9)) * spacing,
      })

      length = view.zoom * (0.8 + 1.6 * scatter(column + 5, row))
      pen.move_to(at.x, at.y)
      pen.quadratic_curve_to(at.x + length * 0.4, at.y - length * 0.3, at.x + length, at.y)
      pen.quadratic_curve_to(at.x + length * 0.4, at.y - length * 0.1, at.x, at.y)
    }
  }

  pen.fill_style = "rgb(150 190 240 / 0.13)"
  pen.fill()
}

// `drift` is how far the air has moved so far, in pixels.
pub fn snow(pen: CanvasRenderingContext2D, gale: Wind, drift: Point) {
  pen.clear_rect(0, 0, width, height)
  direction = Point.along(gale.heading)
  pen.line_cap = :round
  for layer in 1..=3 {
    nearness = F64(layer) / 3.0
    length = F64(gale.speed) * nearness * 0.4
    pen.begin_path()
    for flake in 0..gale.speed * 3 / layer {
      x = wrap(scatter(flake, layer) + drift.x * nearness / width) * width
      y = wrap(scatter(flake, layer + 3) + drift.y * nearness / height) * height
      pen.move_to(x, y)
      pen.line_to(x - direction.x * length, y - direction.y * length)
    }

    pen.line_width = 1.0 + 2.0 * nearness
    pen.stroke_style = "rgb(225 238 255 / {0.15 + 0.25 * nearness})"
    pen.stroke()
  }
}

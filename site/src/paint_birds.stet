// The heat map, and the penguins that stand on it.
import browser
import math { tau }
import ./heat
import ./ice { Bird }
import ./names
import ./point { Point }
import ./scene { Figure, Scene }

pub fn colony(pen: CanvasRenderingContext2D, view: Scene) {
  origin = view.to_pixels(Point { x: 0.0, y: 0.0 })
  pen.save()
  pen.translate(origin.x, origin.y)
  pen.scale(view.zoom, view.zoom)
  glow(pen, view, 1.25, 0.1)
  glow(pen, view, 0.68, 0.6)
  for figure in view.figures { trail(pen, figure) }

  // Birds to the south are nearer, and everyone turns their back to the wind.
  facing = Point.along(view.gale.heading)
  for figure in view.figures.sorted_by(figure => figure.at.y) { penguin(pen, figure, facing) }

  pen.restore()
}

// Rings a bird, and hangs its name above it, or below it at the top of the picture.
pub fn spotlight(pen: CanvasRenderingContext2D, view: Scene, bird: Bird) {
  at = view.to_pixels(view.figures[bird].at)
  radius = view.zoom * 0.8
  pen.begin_path()
  pen.arc(at.x, at.y, radius, 0, tau)
  for (color, thickness) in [(feathers, 13), ("white", 6)] {
    pen.stroke_style = color
    pen.line_width = thickness
    pen.stroke()
  }

  offset = radius + 32.0
  name_tag(pen, names.first(bird), at.x, if at.y < 120.0 { at.y + offset } else { at.y - offset })
}

fn name_tag(pen: CanvasRenderingContext2D, name: Str, x: F64, y: F64) {
  pen.font = "600 28px system-ui, sans-serif"
  pen.text_align = :center
  across = pen.measure_text(name).width + 30.0
  pen.fill_style = "white"
  pen.begin_path()
  pen.round_rect(x - across / 2.0, y - 21.0, across, 42, 21)
  pen.fill()
  pen.fill_style = feathers
  pen.fill_text(name, x, y + 10.0)
}

fn glow(pen: CanvasRenderingContext2D, view: Scene, radius: F64, opacity: F64) {
  pen.global_alpha = opacity
  for figure in view.figures {
    oval(pen, "{heat.color(figure.warmth)}", figure.at.x, figure.at.y, radius, radius)
  }

  pen.global_alpha = 1
}

fn trail(pen: CanvasRenderingContext2D, figure: Figure) {
  if figure.trail.is_empty() { return }
  pen.begin_path()
  for place in figure.trail[max(0, figure.trail.size - 5)..] { pen.line_to(place.x, place.y) }

  pen.line_cap = :round
  pen.line_join = :round
  pen.line_width = 0.3
  pen.stroke_style = "rgb(190 225 255 / 0.18)"
  pen.stroke()
}

const feathers = "#111827"

fn penguin(pen: CanvasRenderingContext2D, figure: Figure, facing: Point) {
  pen.save()
  pen.translate(figure.at.x, figure.at.y)
  if figure.is_moving {
    pen.rotate(((figure.at.x + figure.at.y) * 5.0).sin() * 0.22)
    oval(pen, feathers, 0.0, 0.04, 0.54, 0.11)
  }

  oval(pen, feathers, 0.0, 0.06, 0.4, 0.46)
  oval(pen, "{heat.color(figure.warmth)}", facing.x * 0.04, 0.13, 0.31, 0.36)
  head(pen, facing)
  pen.restore()
}

fn head(pen: CanvasRenderingContext2D, facing: Point) {
  oval(pen, feathers, facing.x * 0.04, -0.32, 0.25, 0.22)
  (x, y) = (facing.x * 0.1, facing.y * 0.03 - 0.34)
  oval(pen, "white", x - 0.09, y, 0.04, 0.045)
  oval(pen, "white", x + 0.09, y, 0.04, 0.045)
  oval(pen, "#ffb347", x + facing.x * 0.04, y + 0.1, 0.075, 0.04)
}

fn oval(pen: CanvasRenderingContext2D, color: Str, x: F64, y: F64, across: F64, down: F64) {
  pen.fill_style = color
  pen.begin_path()
  pen.ellipse(x, y, across, down, 0, 0, tau)
  pen.fill()
}

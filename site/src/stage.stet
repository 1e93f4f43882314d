// The canvas that shows the colony.
import browser
import ./colony { Colony }
import ./paint_birds
import ./paint_weather
import ./point { Point }
import ./scene { Scene }
import ./storms { Storm }

fn animate(canvas: HTMLCanvasElement) {
  pen = canvas.get_context("2d") else return
  gale = Storm.first_snow.wind(0)
  var birds = Colony(gale)
  view = Scene(birds.take_turn([], gale, 0), 0.0)
  var drift = Point { x: 0.0, y: 0.0 }, last_frame = await Window.next_frame()
  loop {
    pen.clear_rect(0, 0, scene.width, scene.height)
    paint_weather.ridges(pen, view)
    paint_birds.colony(pen, view)
    paint_weather.snow(pen, view, drift)

    now = await Window.next_frame()
    drift = blown(drift, view, min(now - last_frame, 50.0))
    last_frame = now
  }
}

fn blown(drift: Point, view: Scene, milliseconds: F64) -> Point {
  direction = Point.along(view.gale.heading)
  pixels = F64(view.gale.speed) * milliseconds / 100.0
  Point { x: drift.x + direction.x * pixels, y: drift.y + direction.y * pixels }
}

pub view Stage() {
  <div class="stage">
    <canvas
      width={scene.width}
      height={scene.height}
      role="img"
      aria-label="Heat map of the colony"
      on.mount={await animate(element)}
    ></canvas>
  </div>
}

// The canvas that shows the colony, and the readings around its edges.
import browser
import ./arrows { Arrow }
import ./blizzard
import ./heat
import ./paint_birds
import ./paint_weather
import ./point { Point }
import ./scene { Scene }
import ./storms
import ./timeline { WindArrow }
import ./warmth { Band }

live current = Scene(blizzard.frame, blizzard.part_of_turn)

pub view Stage() {
  // A browser that restarts its graphics hands the canvas back empty.
  var times_wiped = 0

  task paint {
    restart on blizzard.frame, blizzard.part_of_turn, blizzard.followed, @times_wiped

    await next_draw()
    canvas = document.element("canvas#colony")
    pen = canvas.get_context("2d") else return
    pen.clear_rect(0, 0, scene.width, scene.height)
    paint_weather.ridges(pen, @current)
    paint_birds.colony(pen, @current)
    if blizzard.followed is some(bird) { paint_birds.spotlight(pen, @current, bird) }
  }

  <div class="stage" class.dawn={blizzard.is_dawn}>
    <canvas
      id="colony"
      width={scene.width}
      height={scene.height}
      role="img"
      aria-label="Heat map of the colony"
      aria-describedby="keys"
      tabindex={if blizzard.followed is none { -1 } else { 0 }}
      on.pointerup={pick_bird(event)}
      on.keydown={pick_next_bird(event)}
      on.mount={element.on_contextrestored(_ => @times_wiped += 1)}
    ></canvas>
    <canvas
      class="snow"
      width={scene.width}
      height={scene.height}
      aria-hidden="true"
      on.mount={await blow_snow(element)}
    ></canvas>
    <Weather/>
    <Legend/>
    <p id="keys">"During a night, the arrow keys pick a bird to follow."</p>
  </div>
}

fn pick_bird(event: PointerEvent) {
  pointer = Point { x: event.x, y: event.y }
  if @current.bird_at(pointer, event.width, event.height) is some(bird) { blizzard.follow(bird) }
}

fn pick_next_bird(event: KeyEvent) {
  if event.alt or event.ctrl or event.meta { return }
  arrow = Arrow.of(event.key) else return
  bird = blizzard.followed else return
  event.prevent_default()
  has_arrived = blizzard.part_of_turn >= 0.5
  spots = blizzard.frame.entries.map(entry => if has_arrived { entry.spot } else { entry.from })
  next = arrow.next(spots, spots[bird]) else return
  blizzard.follow(spots.find(next) else panic("an arrow leads to one of the spots that it's given"))
}

view Weather() {
  live gale = blizzard.frame.gale

  <div class="weather">
    <p class="clock">{storms.clock(blizzard.turns_over)}</p>
    <p class="gale">
      <WindArrow gale={@gale}/>
      {@gale.describe()}
    </p>
  </div>
}

view Legend() {
  <ul class="legend" aria-label="How the birds feel">
    for band in Band.all.reversed() {
      count = blizzard.frame.entries.count(entry => Band.of(blizzard.warmth_now(entry)) == band)
      <li>
        <svg viewBox="0 0 2 2" aria-hidden="true">
          <circle cx="1" cy="1" r="1" fill="{heat.color(F64(band.typical))}"/>
        </svg>
        <b>"{count}"</b>
        " {band.label}"
      </li>
    }
  </ul>
}

// The snow has a canvas of its own, so that the birds are painted only when they change.
fn blow_snow(canvas: HTMLCanvasElement) {
  pen = canvas.get_context("2d") else return
  var drift = Point { x: 0.0, y: 0.0 }, last_frame = await Window.next_frame()
  while not Window.matches_media("(prefers-reduced-motion: reduce)") {
    now = await Window.next_frame()
    gale = blizzard.frame.gale
    direction = Point.along(gale.heading)
    pixels = F64(gale.speed) * min(now - last_frame, 50.0) / 100.0
    drift = Point { x: drift.x + direction.x * pixels, y: drift.y + direction.y * pixels }
    last_frame = now
    paint_weather.snow(pen, gale, drift)
  }
}

// The blizzard that's on show. A night is worked out all at once, and then played like a film.
import ./colony { Colony, Entry, Frame }
import ./dawn
import ./ice { Bird }
import ./manners { Rule }
import ./night { Night }
import ./scores { Outcome }
import ./storms { Storm, Turn, turns_in_a_night }
import ./warmth { Warmth }

pub table Pace | label: Str | turns_a_second: F64 {
  slow         | "Slow"     | 1.0
  steady       | "Steady"   | 4.0
  fast         | "Fast"     | 16.0
}

pub var storm = Storm.first_snow
pub var shown: Night? = none
pub var followed: Bird? = none
pub var pace = Pace.steady
pub var is_playing = false

// This stays true when the player winds back, so that the story stays on the page.
pub var has_ended = false

// How many turns have been played, with a fraction for the one that's under way.
var time = 0.0

pub live turns_over = @time.floor().to_int_clamped(0, turns_in_a_night)
pub live is_dawn = @turns_over == turns_in_a_night
pub live turn: Turn = min(@turns_over, turns_in_a_night - 1)
pub live part_of_turn = @time - F64(@turn)
pub live frame = if @shown is some(shown) { shown.frames[@turn] } else { dusk(@storm) }

fn dusk(coming: Storm) -> Frame {
  var birds = Colony(coming.wind(0))
  birds.take_turn([], coming.wind(0), 0)
}

// The clock shows when the turn began, except at dawn, when the last one is over.
pub fn warmth_now(entry: Entry) -> Warmth {
  if @is_dawn { entry.warmth } else { entry.felt.warmth }
}

pub fn choose(chosen: Storm) {
  if chosen == @storm { return }
  @storm = chosen
  @shown = none
  @followed = none
  @time = 0.0
  @has_ended = false
  @is_playing = false
}

pub fn run(rules: [Rule]) {
  @shown = Night(@storm, rules)
  @followed = @shown?.coldest
  @time = 0.0
  @has_ended = false
  @is_playing = true
}

pub fn seek(turns: Int) {
  if @shown is none { return }
  @is_playing = false
  set_time(F64(turns))
}

fn set_time(turns: F64) {
  was_dawn = @is_dawn
  @time = turns.clamp(0.0, F64(turns_in_a_night))
  if @is_dawn {
    @is_playing = false
    if not was_dawn and @shown is some(shown) { dawn.arrive([Outcome.of(shown)]) }
    @has_ended = true
  }
}

pub fn play_or_pause() {
  if @shown is none { return }
  if @is_dawn { @time = 0.0 }
  @is_playing = not @is_playing
}

pub fn follow(bird: Bird) {
  if @shown is not none { @followed = bird }
}

pub fn set_pace(chosen: Pace) { @pace = chosen }

task play {
  run while @is_playing

  var last_frame = await Window.next_frame()
  loop {
    now = await Window.next_frame()

    // A hidden tab gets no frames, so a long gap counts as a short one.
    seconds = min(now - last_frame, 250.0) / 1000.0
    last_frame = now
    set_time(@time + seconds * @pace.turns_a_second)
  }
}

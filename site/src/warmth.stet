// How a bird gains and loses heat. It's all in whole numbers, so every browser gets the same score.
import ./wind { Speed, Wind }

pub const max_warmth = 10_000

pub type Warmth = Int where 0 <= it <= max_warmth
pub type Comfort = Int where 0 <= it <= 100

pub const numb_below = 2000
pub const freezing_below = 3000
pub const chilled_below = 6000
pub const too_warm_from = 8000

pub table Band | label: Str | typical: Int {
  freezing     | "freezing" | 1500
  chilled      | "chilled"  | 4500
  cozy         | "cozy"     | 7000
  too_warm     | "too warm" | 9000
}

pub fn Band.of(warmth: Warmth) -> Band {
  if warmth < freezing_below { return :freezing }
  if warmth < chilled_below { return :chilled }
  if warmth < too_warm_from { :cozy } else { :too_warm }
}

// Heat beyond cozy is wasted, but does no harm. So only the cold can make a bird worse off.
pub fn comfort(warmth: Warmth) -> Comfort {
  claim (result == 100) == (warmth >= chilled_below)

  ((warmth - numb_below) * 100 / (chilled_below - numb_below)).clamp(0, 100)
}

pub proof fn colder_is_never_better(colder: Warmth, warmer: Warmth) {
  claim if colder <= warmer { comfort(colder) <= comfort(warmer) }
}

// `draft` is the speed of the wind that reaches this bird through the crowd.
pub data Body { warmth: Warmth, draft: Speed }

// These are all for one turn. The losses are those of a bird whose warmth is 7,000.
const heat_made = 260
const loss_at_rest = 195
const loss_by_open_side = 40
const loss_by_draft_speed = 10
const loss_by_moving = 30

// The air is this far below the bottom of the scale, so a bird in the open can reach the bottom.
const air_depth = 3000
const percent_shared_by_touch = 1
const percent_of_draft_passed_on = 50

// The same bird a turn later, given the birds that touch it on each side.
pub fn Body.weathered(self, neighbors: [Body?; 6], gale: Wind, has_moved: Bool) -> Body {
  draft = draft_behind(neighbors, gale)
  var loss = loss_at_rest + draft * loss_by_draft_speed, gap = 0
  if has_moved { loss += loss_by_moving }
  for neighbor in neighbors {
    if neighbor is some(other) { gap += other.warmth - @warmth } else { loss += loss_by_open_side }
  }

  gained = heat_made + gap * percent_shared_by_touch / 100
  lost = loss * (@warmth + air_depth) / max_warmth
  Body { warmth: (@warmth + gained - lost).clamp(0, max_warmth), draft }
}

// The whole gale comes in by an open side, and a neighbor passes on some of what reaches it.
fn draft_behind(neighbors: [Body?; 6], gale: Wind) -> Speed {
  var total = 0, weights = 0
  for side in 0..6 {
    weight = wind.exposure(side, gale.heading)
    weights += weight
    total += weight * match neighbors[side] {
      some(other) => other.draft * percent_of_draft_passed_on / 100
      none => gale.speed
    }
  }

  total / weights
}

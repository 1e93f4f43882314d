// How a bird carries out an action. Nothing here can see the ice, so every choice is made from the
// bird's own warmth, the wind's heading and the birds that it's touching.
import ./hex { Side, turned }
import ./manners { Action }
import ./senses { Touch, neighbor_count }
import ./warmth { Warmth }
import ./wind { Heading, degrees_off }

// Whether a bird would take the place of this neighbor, if it were offered.
pub spec fn wants(
  action: Action,
  own: Warmth,
  heading: Heading,
  side: Side,
  neighbor: Warmth,
) -> Bool {
  match action {
    :walk_downwind => degrees_off(side, heading) < 90
    :walk_upwind => degrees_off(side, heading) > 90
    :push_in => neighbor > own
    :stand_still | :circle | :make_room => false
  }
}

// Returns the side of the neighbor to trade places with, out of those who are making room.
pub fn side_to_squeeze(action: Action, own: Warmth, heading: Heading, making_room: Touch) -> Side? {
  claim if result is some(side) { making_room[side] is not none and action.squeezes }
  claim if result is some(side) and making_room[side] is some(chosen) {
    wants(action, own, heading, side, chosen)
  }

  // It only passes over a place that it wants for one that's at least as good.
  claim every other: Side {
    if making_room[other] is some(offered) and wants(action, own, heading, other, offered) {
      result is some(side) and match action {
        :walk_downwind => degrees_off(side, heading) <= degrees_off(other, heading)
        :walk_upwind => degrees_off(side, heading) >= degrees_off(other, heading)
        else => making_room[side] is some(chosen) and chosen >= offered
      }
    }
  }

  var best: Side? = none, most_appeal = 0
  for side in 0..6 {
    neighbor = making_room[side] else continue
    appeal = match action {
      :walk_downwind => wind.alignment(side, heading)
      :walk_upwind => wind.alignment(side, wind.opposite(heading))
      :push_in => neighbor - own
      :stand_still | :circle | :make_room => 0
    }

    if appeal > most_appeal { (best, most_appeal) = (side, appeal) }
  }

  best
}

// A walker finds its way by keeping one flipper on the huddle, which is this many sixths of a
// circle clockwise from straight ahead.
pub table Flipper | sixths: Int {
  left            | -1
  right           | 1
}

pub data Step { side: Side, flipper: Flipper }

// The step is onto a free spot, past a bird on the flipper's side.
pub spec fn Step.hugs_the_edge(self, touch: Touch) -> Bool {
  touch[@side] is none and touch[turned(@side, @flipper.sixths)] is not none
}

// A bird can get out if it has from one to four neighbors, all in a row.
pub spec fn can_get_out(touch: Touch) -> Bool {
  any first in 0..6 {
    any length in 1..=4 {
      every side in 0..6 {
        (touch[side] is not none) == ((side + 6 - first) % 6 < length)
      }
    }
  }
}

// Returns none if the bird can't get out to walk along the edge.
pub fn first_step(action: Action, heading: Heading, touch: Touch) -> Step? {
  claim (result is not none) == (action.walks and can_get_out(touch))
  claim if result is some(step) { step.hugs_the_edge(touch) }

  // Of the two ways along the edge, it takes the one that its manner names.
  claim every other: Step {
    if result is some(step) and other.hugs_the_edge(touch) {
      match action {
        :walk_downwind => degrees_off(step.side, heading) <= degrees_off(other.side, heading)
        :walk_upwind => degrees_off(step.side, heading) >= degrees_off(other.side, heading)
        else => step.flipper == :right
      }
    }
  }

  if not action.walks or neighbor_count(touch) > 4 or is_a_link(touch) { return none }
  clockwise = try way_out(touch, :right)
  counterclockwise = try way_out(touch, :left)
  if action == :circle { return clockwise }

  goal = if action == :walk_upwind { wind.opposite(heading) } else { heading }
  is_nearer = wind.alignment(clockwise.side, goal) >= wind.alignment(counterclockwise.side, goal)
  if is_nearer { clockwise } else { counterclockwise }
}

fn is_way_out(touch: Touch, side: Side, flipper: Flipper) -> Bool {
  touch[side] is none and touch[turned(side, flipper.sixths)] is not none
}

fn way_out(touch: Touch, flipper: Flipper) -> Step? {
  for side in 0..6 {
    if is_way_out(touch, side, flipper) { return Step { side, flipper } }
  }

  none
}

// A bird whose neighbors don't all touch in a row may be the only thing that joins them.
fn is_a_link(touch: Touch) -> Bool {
  var gaps = 0
  for side in 0..6 {
    if is_way_out(touch, side, :right) { gaps += 1 }
  }

  gaps > 1
}

// The walker turns toward the huddle as tightly as it can.
pub fn Step.next(self, touch: Touch) -> Step? {
  claim (result is none) == every side: Side { touch[side] is not none }
  claim if result is some(step) { touch[step.side] is none and step.flipper == @flipper }

  // The bird that it has just stepped past is now behind its flipper.
  claim if result is some(step) and touch[turned(@side, 2 * @flipper.sixths)] is not none {
    step.hugs_the_edge(touch)
  }

  for away in 0..6 {
    side = turned(@side, @flipper.sixths * (1 - away))
    if touch[side] is none { return Step { side, flipper: @flipper } }
  }

  none
}

// These are weighed against a neighbor's warmth. With more dread, the huddle stretches into a thin
// tail, and with less, nobody on the front finds a place that's worth the walk.
const worth_of_company = 2000
const dread_of_wind = 55

// How good a spot feels to a bird that's standing on it.
pub fn snugness(touch: Touch, heading: Heading) -> Int {
  var total = 0
  for side in 0..6 {
    total += match touch[side] {
      some(neighbor) => neighbor + worth_of_company
      none => -wind.exposure(side, heading) * dread_of_wind
    }
  }

  total
}

// How a bird carries out an action. Nothing here can see the ice, so every choice is made from the
// bird's own warmth, the wind's heading and the birds that it's touching.
import ./hex { Side, turned }
import ./manners { Action }
import ./senses { Touch, neighbor_count }
import ./warmth { Warmth }
import ./wind { Heading }

// Returns the side of the neighbor to trade places with, out of those who are making room.
pub fn side_to_squeeze(action: Action, own: Warmth, heading: Heading, making_room: Touch) -> Side? {
  claim if result is some(side) { making_room[side] is not none and action.squeezes }

  var best: Side? = none, most_appeal = 0
  for side in 0..6 {
    neighbor = making_room[side] else continue
    appeal = match action {
      :walk_downwind => wind.alignment(side, heading)
      :walk_upwind => wind.alignment(side, wind.opposite(heading))
      :push_in => neighbor - own
      :stand_still | :circle | :make_room => 0
    }

    if appeal > most_appeal { (best, most_appeal) = (side, appeal) }
  }

  best
}

// A walker finds its way by keeping one flipper on the huddle, which is this many sixths of a
// circle clockwise from straight ahead.
pub table Flipper | sixths: Int {
  left            | -1
  right           | 1
}

pub data Step { side: Side, flipper: Flipper }

// Returns none if the bird can't get out to walk along the edge.
pub fn first_step(action: Action, heading: Heading, touch: Touch) -> Step? {
  claim if result is some(step) { touch[step.side] is none and action.walks }

  if not action.walks or neighbor_count(touch) > 4 or is_a_link(touch) { return none }
  clockwise = try way_out(touch, :right)
  counterclockwise = try way_out(touch, :left)
  if action == :circle { return clockwise }

  goal = if action == :walk_upwind { wind.opposite(heading) } else { heading }
  is_nearer = wind.alignment(clockwise.side, goal) >= wind.alignment(counterclockwise.side, goal)
  if is_nearer { clockwise } else { counterclockwise }
}

fn is_way_out(touch: Touch, side: Side, flipper: Flipper) -> Bool {
  touch[side] is none and touch[turned(side, flipper.sixths)] is not none
}

fn way_out(touch: Touch, flipper: Flipper) -> Step? {
  for side in 0..6 {
    if is_way_out(touch, side, flipper) { return Step { side, flipper } }
  }

  none
}

// A bird whose neighbors don't all touch in a row may be the only thing that joins them.
fn is_a_link(touch: Touch) -> Bool {
  var gaps = 0
  for side in 0..6 {
    if is_way_out(touch, side, :right) { gaps += 1 }
  }

  gaps > 1
}

// The walker turns toward the huddle as tightly as it can.
pub fn Step.next(self, touch: Touch) -> Step? {
  claim if result is some(step) { touch[step.side] is none }

  for away in 0..6 {
    side = turned(@side, @flipper.sixths * (1 - away))
    if touch[side] is none { return Step { side, flipper: @flipper } }
  }

  none
}

// These are weighed against a neighbor's warmth. With more dread, the huddle stretches into a thin
// tail, and with less, nobody on the front finds a place that's worth the walk.
const worth_of_company = 2000
const dread_of_wind = 55

// How good a spot feels to a bird that's standing on it.
pub fn snugness(touch: Touch, heading: Heading) -> Int {
  var total = 0
  for side in 0..6 {
    total += match touch[side] {
      some(neighbor) => neighbor + worth_of_company
      none => -wind.exposure(side, heading) * dread_of_wind
    }
  }

  total
}

// Side 0 is the east, and a heading of 0 is a wind that blows toward it.
const north_corner: Touch = [7000, 7000, 7000, none, none, none]

test "a bird squeezes the way that its action says" {
  making_room: Touch = [6000, 6500, none, 7000, 9000, none]
  expect side_to_squeeze(:walk_downwind, 4000, 0, making_room) == 0
  expect side_to_squeeze(:walk_upwind, 4000, 0, making_room) == 3
  expect side_to_squeeze(:push_in, 4000, 0, making_room) == 4
  expect side_to_squeeze(:circle, 4000, 0, making_room) is none
}

test "a bird doesn't squeeze the wrong way, even when that's the only room" {
  making_room: Touch = [none, none, none, 7000, none, none]
  expect side_to_squeeze(:walk_downwind, 4000, 0, making_room) is none
  expect side_to_squeeze(:push_in, 7000, 0, making_room) is none
}

test "a walker sets out along the edge, the way that it wants to go" {
  expect first_step(:walk_downwind, 0, north_corner) == Step { side: 5, flipper: :right }
  expect first_step(:walk_upwind, 0, north_corner) == Step { side: 3, flipper: :left }
  expect first_step(:walk_downwind, 6, north_corner) == Step { side: 3, flipper: :left }
  expect first_step(:circle, 6, north_corner) == Step { side: 5, flipper: :right }
  expect first_step(:push_in, 0, north_corner) is none
}

test "a bird stays if it's wedged in, or if leaving could split the huddle" {
  expect first_step(:walk_downwind, 0, [none, 7000, 7000, 7000, 7000, 7000]) is none
  expect first_step(:walk_downwind, 0, [none, 7000, none, none, 7000, none]) is none
}

test "a walker rounds a corner, and steps around a bird that's in its way" {
  eastward = Step { side: 0, flipper: :right }
  expect eastward.next([none, 7000, 7000, none, none, none])?.side == 0
  expect eastward.next([none, none, 7000, none, none, none])?.side == 1
  expect eastward.next(north_corner)?.side == 5
}

test "two neighbors in the lee feel better than three on the front" {
  lee: Touch = [none, none, 7000, 7000, none, none]
  front: Touch = [5000, 5000, none, none, none, 5000]
  expect snugness(lee, 0) > snugness(front, 0)
  expect snugness(lee, 6) < snugness(front, 6)
}

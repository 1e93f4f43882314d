import ./colony { Colony }
import ./hex { Spot }
import ./manners { Rule }
import ./night { Night }
import ./senses { Senses }

test "a walker is drawn along its path, and not straight through the huddle" {
  (corner, end) = (Spot { column: 1, row: 0 }, Spot { column: 1, row: 1 })
  entry = Entry {
    from: Spot { column: 0, row: 0 },
    felt: Senses { warmth: 4000, wind: Wind { heading: 0, speed: 0 }, touch: [none; 6] },
    move: :walked([corner, end]),
    spot: end,
    warmth: 3000,
  }

  expect pose(entry, 0.0).at == Point { x: 0.0, y: 0.0 }
  expect pose(entry, 0.5).at == Point { x: 1.0, y: 0.0 }
  expect pose(entry, 0.25).warmth == 3750.0
  expect pose(entry, 1.0).at == Point.of(end)
}

test "birds that trade places pass side by side" {
  (west, east) = (Point { x: 0.0, y: 0.0 }, Point { x: 1.0, y: 0.0 })
  expect sidestep(west, east, 0.5).distance(sidestep(east, west, 0.5)) > 0.6
}

test "however the huddle stretches, every bird stays in the square that a phone shows" {
  march = Rule { feeling: :anything, place: :in_wind, action: :walk_downwind }
  for frame in Night(:white_howl, [march]).frames {
    view = Scene(frame, 0.5)
    for figure in view.figures {
      pixel = view.to_pixels(figure.at)
      expect 285.0 < pixel.x < 1365.0 and 10.0 < pixel.y < 1090.0
    }
  }
}

test "a tap finds its bird when a phone has cropped the picture" {
  gale = Wind { heading: 0, speed: 50 }
  var birds = Colony(gale)
  view = Scene(birds.take_turn([], gale, 0), 0.0)
  for bird, figure in view.figures {
    pixel = view.to_pixels(figure.at)
    tap = Point { x: (pixel.x - 275.0) / 2.0, y: pixel.y / 2.0 }
    expect view.bird_at(tap, 550.0, 550.0) == bird
  }

  expect view.bird_at(Point { x: 5.0, y: 5.0 }, 550.0, 550.0) is none
}

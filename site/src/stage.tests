import test_tabs { role, wait }
import ./helpers { open_page, text }
import ./manners
import ./night { Night }

with test_tabs

test "at dusk the heat map is blue on the windward edge, and orange in the middle" {
  set_time_limit(2m)
  tab = open_page()
  map = role(:img, "Heat map of the colony")
  wait(600ms)
  box = tab.bounding_box(map)
  middle = tab.color_at(map, box.width / 2.0, box.height * 0.507)
  front = tab.color_at(map, box.width / 2.0 - box.height * 0.365, box.height * 0.507)
  expect middle.r > 200 and middle.b < 150
  expect front.b > 200 and front.r < 150
}

test "the legend counts the birds as they are at the time on the clock" {
  set_time_limit(2m)
  tab = open_page()
  tab.click("Run the blizzard")
  night = Night(:first_snow, manners.starter)
  for turns in [7, 180] {
    tab.type("Time of night", "{turns}")
    entries = night.frames[turns - 1].entries
    below = [3000, 6000, 8000].map(limit => entries.count(entry => entry.warmth < limit))
    expect text(tab, ".legend li")
      == "{300 - below[2]} too warm | {below[2] - below[1]} cozy | "
        + "{below[1] - below[0]} chilled | {below[0]} freezing"
  }
}

test "later in the night, birds are painted where they stand and in their own warmth's color" {
  set_time_limit(2m)
  (tab, map) = (open_page(), role(:img, "Heat map of the colony"))
  tab.click("Run the blizzard")
  tab.type("Time of night", "120")
  frame = Night(:first_snow, manners.starter).frames[120]
  view = Scene(frame, 0.0)
  scale = tab.bounding_box(map).width / scene.width
  for bird in [0, 100, 200, 299] {
    entry = frame.entries[bird]
    at = view.to_pixels(Point.of(entry.from))
    belly = tab.color_at(map, at.x * scale, (at.y + view.zoom * 0.13) * scale)
    expected = heat.color(F64(entry.felt.warmth))
    expect belly.r == expected.red() and belly.g == expected.green() and belly.b == expected.blue()
  }
}

import test_tabs { css, role }
import ./helpers { open_page, text }
import ./hex { Spot }
import ./night { Night }
import ./scene { Scene }
import ./wind { Wind }

test "a caption names the manner that fits, and what came of it" {
  spot = Spot { column: 0, row: 0 }
  felt = Senses { warmth: 2000, wind: Wind { heading: 0, speed: 60 }, touch: [none; 6] }
  entry = Entry { from: spot, felt, move: :walked([spot, spot]), spot, warmth: 7000 }
  expect describe(entry, manners.starter.reversed())
    == "is freezing, on the edge and in the wind. Manner 2 says to walk downwind, and it goes 2 steps."
  expect describe(entry, []).ends_with("No manner fits, so it stands still.")
  expect what_came_of(:make_room, :gave_way(1)) == ", and it lets Mabel by"
  expect what_came_of(:push_in, :stayed) == ", but there's no way through"
}

test "the coldest bird is ringed and followed, until another is clicked" with test_tabs {
  set_time_limit(2m)
  (tab, map) = (open_page(), role(:img, "Heat map of the colony"))
  night = Night(:first_snow, manners.starter)
  tab.click(map)
  tab.click("Run the blizzard")
  tab.click("Pause")
  expect text(tab, ".caption b") == names.full(night.coldest)

  dusk = Scene(night.frames[0], 0.0)
  at = dusk.to_pixels(dusk.figures[night.coldest].at)
  scale = tab.bounding_box(map).width / scene.width
  ring = tab.color_at(map, at.x * scale, (at.y + dusk.zoom * 0.8) * scale)
  expect (ring.r, ring.g, ring.b) == (255, 255, 255)

  // The first bird starts in the very middle.
  tab.click(map)
  expect text(tab, ".caption p")
    == "Pip Snowfoot is too warm, inside and out of the wind. "
      + "Manner 2 says to make room, but nobody asks."
  expect tab.texts(css(".rule.in-use .word")) == ["2. When", "then"]
  tab.click("Follow the coldest")
  expect text(tab, ".caption b") == names.full(night.coldest)
}

test "the arrow keys pick a bird by where it stands, as a click does" with test_tabs {
  set_time_limit(2m)
  (tab, map) = (open_page(), css("#colony"))
  entries = Night(:first_snow, manners.starter).frames[0].entries
  tab.click("Run the blizzard")
  tab.click("Pause")
  tab.click(map)
  tab.press_in("Share these manners", "tab")
  expect tab.is_focused(map) and tab.is_visible(css("#keys"))
  for (arrow, column, row) in [("right", 1, 0), ("down", 1, 1), ("left", 0, 1), ("up", 0, 0)] {
    tab.press(arrow)
    bird = entries.find_where(entry => entry.from == Spot { column, row }) else panic("it's empty")
    expect text(tab, ".caption b") == names.full(bird)
  }
}

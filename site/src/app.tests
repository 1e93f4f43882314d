import test_tabs { css }
import ./helpers { open_page, run_to_dawn, text }

with test_tabs

test "the whole page fits a phone's width" {
  set_time_limit(2m)
  tab = open_page()
  tab.resize(360, 740)
  run_to_dawn(tab)
  expect not tab.overflows_horizontally(css("html"))
}

test "the picture and its controls fit a laptop's height" {
  set_time_limit(2m)
  tab = open_page()
  tab.resize(1440, 700)
  controls = tab.bounding_box("Skip to dawn")
  expect controls.y + controls.height <= 700.0
}

test "random use doesn't break the page" {
  set_time_limit(5m)
  open_page().run_random_steps(40)
}

test "README.md's example scores 75, for two stars" {
  set_time_limit(2m)
  tab = open_page("/#2/first_snow/chilled-anywhere-walk_downwind/cozy-anywhere-make_room")
  run_to_dawn(tab)
  expect text(tab, ".score b") == "75" and tab.count(css(".verdict .won")) == 2
}

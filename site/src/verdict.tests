import test_tabs { css }
import ./helpers { choose_storm, open_page, run_to_dawn, text }
import ./manners

with test_tabs

test "the score waits for dawn, and is the coldest bird's and not the average" {
  set_time_limit(2m)
  (tab, night) = (open_page(), Night(:first_snow, manners.starter))
  expect (night.score(), night.average_comfort()) == (57, 86)
  tab.click("Run the blizzard")
  expect text(tab, ".score b") == ""
  tab.click("Skip to dawn")
  expect text(tab, ".score b") == "57"
  expect text(tab, ".reason")
    == "That's the comfort of {names.full(night.coldest)}, the coldest of all 300. "
      + "The next star is at 65."
  expect tab.count(css(".verdict .won")) == 1
}

test "a score stays with the manners and the storm that earned it" {
  set_time_limit(2m)
  tab = open_page()
  choose_storm(tab, "Turncoat")
  tab.click("Run the blizzard")
  tab.type("Manner 2: feeling", "cozy or warmer")
  tab.click("Skip to dawn")
  expect text(tab, ".score b, .verdict h2") == "21 | Left out in the cold"
  run_to_dawn(tab)
  expect text(tab, ".score b, .verdict h2") == "62 | The warmth gets shared"
}

test "on a phone, a story that's taller than the window is shown from its heading" {
  set_time_limit(2m)
  tab = open_page("/#turncoat/freezing-on_edge-walk_downwind/cozy-inside-make_room")
  tab.resize(360, 740)
  run_to_dawn(tab)
  tab.click("Read the story")
  expect tab.bounding_box(css("#story")).height > 740.0
  expect 0.0 <= tab.bounding_box(css("#story hgroup")).y < 100.0
}

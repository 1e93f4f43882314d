import test_tabs { css, wait }
import ./helpers { choose_storm, open_page, run_to_dawn, text }

with test_tabs

test "the night waits to be run, plays at the chosen pace, and can be paused" {
  set_time_limit(2m)
  tab = open_page()
  wait(1s)
  expect text(tab, ".clock") == "18:00" and tab.is_disabled("Time of night")
  tab.click("Run the blizzard")
  wait(2100ms)
  expect text(tab, ".clock") == "18:32"
  tab.type("Pace", "Fast")
  wait(1s)
  expect text(tab, ".clock") == "19:36"
  tab.click("Pause")
  wait(1s)
  expect text(tab, ".clock") == "19:36"
}

test "the night stops at dawn, and Play starts it over" {
  set_time_limit(2m)
  tab = open_page()
  tab.click("Run the blizzard")
  tab.type("Time of night", "177")
  tab.click("Play")
  wait(2s)
  expect text(tab, ".clock") == "06:00" and tab.is_disabled("Skip to dawn")
  tab.click("Play")
  expect text(tab, ".clock") == "18:00" and tab.is_visible("Pause")
}

test "the wind follows the slider, and another storm starts from dusk" {
  set_time_limit(2m)
  tab = open_page()
  expect text(tab, ".gale") == "50 km/h from the west"
  run_to_dawn(tab)
  choose_storm(tab, "First Snow")
  expect text(tab, ".gale") == "50 km/h from the north"
  choose_storm(tab, "Turncoat")
  expect text(tab, ".clock") == "18:00" and tab.is_disabled("Time of night")
  tab.click("Play")
  tab.type("Time of night", "45")
  expect text(tab, ".gale") == "75 km/h from the east"
  expect (tab.attribute(css(".gale .arrow"), "style") else "").contains("180deg")
  expect tab.attribute(css(".forecast .now"), "aria-label") == "21:00, 75 km/h from the east"
}

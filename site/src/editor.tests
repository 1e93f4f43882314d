import test_tabs { css, wait }
import ./helpers { open_page, run_to_dawn, starter, store, text, written }
import ./night { Night }

with test_tabs

expect [0, 539, 540, 54_000].map(share_of_turns)
  == ["never used", "rarely used", "1% of turns", "100% of turns"]

test "manners can be added, rewritten and removed" {
  set_time_limit(2m)
  tab = open_page()
  tab.click("Add a manner")
  tab.type("Manner 3: feeling", "cozy or warmer")
  tab.type("Manner 3: place", "in the wind")
  tab.type("Manner 3: action", "circle the huddle")
  expect written(tab) == starter + ["cozy in_wind circle"]
  tab.click("Remove manner 2")
  expect written(tab) == [starter[0], "cozy in_wind circle"]
}

test "the list holds from no manners to five" {
  set_time_limit(2m)
  tab = open_page()
  for _ in 0..3 { tab.click("Add a manner") }
  expect tab.is_disabled("A penguin can only remember 5")
  for _ in 0..5 { tab.click("Remove manner 1") }
  expect text(tab, ".bare").starts_with("No manners at all.")
  run_to_dawn(tab)
  expect text(tab, ".clock") == "06:00"
}

test "a manner that can never be reached says so, until it's moved up" {
  set_time_limit(2m)
  tab = open_page()
  tab.type("Manner 2: feeling", "freezing")
  expect text(tab, ".usage .warning") == "1 always fits first"
  tab.press_in(css(".rules li:nth-of-type(2) > button"), "space")
  tab.press("up")
  tab.press("space")
  wait(500ms)
  expect written(tab) == ["freezing anywhere make_room", starter[0]]
  expect text(tab, ".usage .warning") == ""
}

test "another tab can remove the manner that's being dragged" {
  set_time_limit(2m)
  tab = open_page()
  tab.press_in(css(".rules li:nth-of-type(2) > button"), "space")
  tab.press("up")
  store(tab, :own_manners, `[{"feeling":"cozy","place":"inside","action":"circle"}]`)
  tab.press("space")
  wait(500ms)
  expect written(tab) == ["cozy inside circle"]
}

test "usage is shown only while the list is the one that was run" {
  set_time_limit(2m)
  tab = open_page()
  tab.click("Remove manner 2")
  tab.type("Manner 1: feeling", "feeling anything")
  tab.click("Run the blizzard")
  expect text(tab, ".usage") == "100% of turns" and text(tab, ".stale") == ""
  tab.type("Manner 1: place", "inside")
  expect text(tab, ".usage") == ""
  expect text(tab, ".stale") == "The night on show used your earlier manners."
  tab.type("Manner 1: place", "anywhere")
  expect text(tab, ".usage") == "100% of turns" and text(tab, ".stale") == ""
}

test "each manner shows its own usage" {
  set_time_limit(2m)
  tab = open_page()
  tab.click("Run the blizzard")
  counts = Night(:first_snow, manners.starter).uses()
  expect tab.texts(css(".usage")) == counts.map(count => "{count / 540}% of turns")
}

import test_tabs { css }
import ./helpers { open_page, text, try_numbers, try_scores }

with test_tabs

test "the header leads to the notebook, which says what it holds and how to fill it" {
  set_time_limit(2m)
  tab = open_page()
  tab.resize(360, 740)
  tab.press_in("Notebook", "enter")
  expect tab.is_focused(css("#notebook"))
  expect 0.0 <= tab.bounding_box(css("#notebook h2")).y < 700.0
  expect text(tab, ".room").starts_with("It holds 30 tries, and has 0.")
  expect text(tab, ".no-tries").contains("Run a night to dawn")
}

test "tries are written down as the player goes" {
  set_time_limit(2m)
  tab = open_page()
  tab.click("Run the blizzard")
  tab.click("Pause")
  expect try_numbers(tab).is_empty()
  tab.type("Manner 2: feeling", "cozy or warmer")
  tab.click("Skip to dawn")
  expect try_numbers(tab) == [1] and try_scores(tab, 1) == "57 – – –"
  expect tab.count(css("#try-1 .won")) == 1
  expect text(tab, "#try-1 li")
    == "When chilled or colder, anywhere: walk downwind | When too warm, anywhere: make room"
}

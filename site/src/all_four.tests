// test/bad_connection.mjs has the worker that fails or stalls, which takes a real browser.
import test_tabs { css, wait }
import ./helpers { long_link, open_page, store, try_numbers, try_scores, written }

with test_tabs

test "all four storms take the manners as they were at the press, and then show their try" {
  set_time_limit(2m)
  tab = open_page()
  tab.resize(360, 740)
  tab.click("Run the blizzard")
  tab.press_in("Try all four storms", "enter")
  expect tab.attribute("Trying all four…", "aria-busy") == "true" and try_numbers(tab).is_empty()
  store(tab, :own_manners, "[]")
  wait(1s)
  expect try_scores(tab, 1) == "57 21 23 18 18" and written(tab).is_empty()
  row = tab.bounding_box(css("#try-1"))
  expect tab.is_focused(css("#try-1")) and 0.0 <= row.y and row.y + row.height <= 740.0
  expect tab.is_visible("Pause") and not tab.overflows_horizontally(css("html, .tries"))
}

test "two tabs can try all four storms at the same time" {
  set_time_limit(3m)
  tabs = [open_page(), open_page(long_link)]
  for either in tabs { either.click("Try all four storms") }
  expect tabs.all(either => either.is_visible("Trying all four…"))
  wait(1s)
  for either in tabs {
    expect [1, 2].map(number => try_scores(either, number)).sorted()
      == ["57 21 23 18 18", "72 73 63 45 45"]
    expect either.count(css(".storms .won")) == 10
  }
}

import test_tabs { css, wait }
import ./helpers { open_page, run_to_dawn, text }

with test_tabs

test "the field guide explains every action, and Escape closes it" {
  set_time_limit(2m)
  tab = open_page()
  tab.click("Field guide")
  expect tab.count(css("dialog dt")) == 6
  tab.press("escape")
  expect tab.count(css("dialog dt")) == 0
}

test "the guide says how birds feel the wind and where walks end, on a laptop and on a phone" {
  set_time_limit(2m)
  (width, height) = each((1366, 600), (360, 640))
  tab = open_page()
  tab.resize(width, height)
  tab.click("Field guide")
  expect text(tab, "dialog p").contains(
    "Every bird knows at once which way the wind blows, even deep inside. It feels a change in "
      + "the wind's strength a turn later, and a sheltered bird later still."
  )
  expect text(tab, "dialog p").contains(
    `On the edge, "downwind" and "upwind" only set a walker's first step. `
      + "It then follows the edge, and may end up on any side."
  )

  // It's all on the screen, from its heading down to the end that it scrolls to.
  frame = tab.bounding_box(css("dialog"))
  expect 0.0 <= frame.x and frame.x + frame.width <= F64(width)
  expect 0.0 <= frame.y <= tab.bounding_box(css("dialog h2")).y
  expect not tab.overflows_horizontally(css("dialog"))
  tab.scroll_by(css("dialog"), 0.0, 2000.0)
  wait(1s)
  last = tab.bounding_box(css("dialog p:last-of-type"))
  expect last.y + last.height <= frame.y + frame.height <= F64(height)
}

test "the note turns into advice at dawn" {
  set_time_limit(2m)
  tab = open_page()
  expect text(tab, ".field-note").starts_with("Penguins never shove.")
  run_to_dawn(tab)
  expect text(tab, ".field-note").starts_with("Few birds were let in.")
}

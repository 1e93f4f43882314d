import test_tabs { css }
import ./helpers { open_page, run_to_dawn, text }

with test_tabs

test "the field guide explains every action, and Escape closes it" {
  set_time_limit(2m)
  tab = open_page()
  tab.click("Field guide")
  expect tab.count(css("dialog dt")) == 6
  tab.press("escape")
  expect tab.count(css("dialog dt")) == 0
}

test "the note turns into advice at dawn" {
  set_time_limit(2m)
  tab = open_page()
  expect text(tab, ".field-note").starts_with("Penguins never shove.")
  run_to_dawn(tab)
  expect text(tab, ".field-note").starts_with("Few birds were let in.")
}

// Links that are sent to a tab while it's hidden.
import test_tabs { css, wait }
import ./helpers {
  damaged, on_show, open_page, run_to_dawn, shown_name, starter, starter_in_a_link, store,
  try_scores, written,
}

with test_tabs

test "a damaged link in a background tab gives its warning when the tab is seen" {
  set_time_limit(2m)
  tab = open_page("/#3/turncoat/freezing-on_edge-walk_down", is_hidden: true)
  wait(15s)
  tab.show()
  expect tab.is_visible(damaged)
  wait(3s)
  expect tab.is_visible(damaged) and written(tab) == starter
  expect on_show(tab) == "18:00 | First Snow"
}

test "a named link in a background tab says its name once, and gives it at dawn" {
  set_time_limit(2m)
  tab = open_page("/#named/U2xvdyBzaHVmZmxl/2/turncoat/{starter_in_a_link}", is_hidden: true)
  wait(15s)
  tab.show()
  wait(3s)
  expect tab.is_visible("Shared manners loaded: Slow shuffle")
  wait(3s)
  tab.hide()
  tab.show()
  expect tab.count(css(".toast")) == 0
  run_to_dawn(tab)
  expect try_scores(tab, 1) == "– 21 – –" and shown_name(tab, 1) == "Slow shuffle"
}

test "any link's notice lasts five seconds from when its tab is first seen" {
  set_time_limit(3m)
  (address, notice) = each(
    ("/#1/carousel/cozy-inside-circle", "Shared manners loaded."),
    ("/#named/YQ/1/carousel/cozy-inside-circle", "Shared manners loaded: a"),
    ("/#named/YQ/2/carousel/{starter_in_a_link}", "Shared manners loaded: a"),
    ("/#1/carousel", damaged),
  )

  // A browser may put a background tab away, and load its address again when it's wanted.
  (was_open, time_unseen, is_reloaded) =
    each((false, 2s, false), (false, 1m, true), (true, 1m, false))
  tab = open_page(if was_open { "/" } else { address }, is_hidden: true)
  if was_open {
    tab.show()
    tab.hide()
    tab.visit(address)
  }

  wait(time_unseen)
  if is_reloaded { tab.reload() }
  tab.show()
  wait(4500ms)
  expect tab.is_visible(notice) and tab.count(css(".toast")) == 1
  wait(1500ms)
  tab.hide()
  tab.show()
  expect tab.count(css(".toast")) == 0
}

test "a link's manners are there with its notice, whatever other tabs saved before it was seen" {
  set_time_limit(2m)
  tab = open_page("/#named/YQ/2/carousel/{starter_in_a_link}", is_hidden: true)
  store(tab, :own_manners, "[]", is_heard: each(true, false))
  tab.show()
  expect tab.is_visible("Shared manners loaded: a") and written(tab) == starter
}

test "a hidden tab that's sent two links opens only the last" {
  set_time_limit(2m)
  tab = open_page()
  tab.hide()
  for address in ["/#named/UmluZw/0/turncoat", "/#0/carousel"] { tab.visit(address) }
  tab.show()
  expect tab.is_visible("Shared manners loaded.") and tab.count(css(".toast")) == 1
  expect on_show(tab) == "18:00 | Carousel"
  run_to_dawn(tab)
  expect try_scores(tab, 1) == "– – 7 –" and shown_name(tab, 1) is none
}

// Links that have a try's name. dawn.tests has how long such a name waits.
import test_tabs { css }
import ./helpers {
  choose_storm, damaged, long_link, name_try, on_show, open_page, run_to_dawn, share, shown_name,
  starter, starter_sentences, text, try_all_four, try_manners, try_numbers, try_scores,
  wait_out_notices, written,
}

with test_tabs

test "a friend reads a try's name, and their own try takes it at dawn" {
  set_time_limit(2m)
  sender = open_page()
  try_all_four(sender)
  name_try(sender, 1, "  Slow shuffle ")
  choose_storm(sender, "Turncoat")
  friend = open_page(share(sender), browser: "friend")
  expect friend.is_visible("Shared manners loaded: Slow shuffle")
    and friend.count(css(".toast")) == 1
  expect try_numbers(friend).is_empty()
  run_to_dawn(friend)
  expect on_show(friend) == "06:00 | 21 | Turncoat | The long night of Juno Sleet"
  expect shown_name(friend, 1) == "Slow shuffle" and try_scores(friend, 1) == "– 21 – –"
}

test "a link's name replaces no other, stays with its manners, and leaves the link once cleared" {
  set_time_limit(4m)
  sender = open_page()
  try_all_four(sender)
  sender.visit(long_link)
  expect sender.is_visible("Shared manners loaded.")
  try_all_four(sender)
  name_try(sender, 2, "Zoë's ring")
  address = share(sender)

  second = open_page(long_link, browser: "second")
  run_to_dawn(second)
  name_try(second, 1, "Mine")
  second.visit(address)
  expect second.is_visible("Shared manners loaded: Zoë's ring")
  try_all_four(second)
  expect shown_name(second, 1) == "Mine" and try_scores(second, 1) == "72 73 63 45 45"

  third = open_page(address, browser: "third")
  third.click("Remove manner 3")
  run_to_dawn(third)
  expect on_show(third) == "06:00 | 32 | Turncoat | The long night of Ingrid Floe"
  expect try_numbers(third) == [2, 1] and text(third, ".given-name") == ""
  expect try_manners(third, 1) == starter_sentences
  expect try_scores(third, 2) == "– 32 – –"
  expect share(third) == "/#2/turncoat/freezing-on_edge-walk_downwind/cozy-inside-make_room"

  name_try(sender, 2, "")
  expect share(sender) == long_link
}

test "a named link with five manners is shared again just as it came" {
  set_time_limit(2m)
  address = "/#named/Rml2ZSBmb3IgdGhlIGhvd2w/5/white_howl/cozy-anywhere-make_room"
    + "/freezing-by_freezing-walk_downwind/freezing-in_wind-circle/chilled-sheltered-stand_still"
    + "/anything-anywhere-push_in"
  tab = open_page(address)
  expect tab.is_visible("Shared manners loaded: Five for the howl")
  run_to_dawn(tab)
  expect on_show(tab) == "06:00 | 15 | White Howl | The long night of Kip Waddles"
  expect share(tab) == address
}

test "a name of any kind comes through a link, and its notice fits a phone" {
  set_time_limit(2m)
  sender = open_page()
  run_to_dawn(sender)
  friend = open_page(browser: "friend")
  friend.resize(360, 740)
  for name in ["W".repeat(24), "<i>50%/%2F #1?&+ 🇳🇴."] {
    name_try(sender, 1, name)
    friend.visit(share(sender))
    expect friend.is_visible("Shared manners loaded: {name}")
    expect not friend.overflows_horizontally(css(".toast"))
    expect friend.bounding_boxes(css(".toast"))
      .all(box => 0.0 <= box.x and box.x + box.width <= 360.0)
  }
}

test "a link whose name has a line break is damaged, and one with a space isn't" {
  set_time_limit(2m)
  tab = open_page()
  for name in ["YQpi", "YQ1i"] {
    tab.visit("/#named/{name}/0/turncoat")
    expect tab.is_visible(damaged) and written(tab) == starter
    expect on_show(tab) == "18:00 | First Snow"
    wait_out_notices(tab)
  }

  tab.visit("/#named/YSBi/0/turncoat")
  expect tab.is_visible("Shared manners loaded: a b")
}

import test_tabs { wait }
import ./helpers {
  choose_storm, copied_link, damaged, on_show, open_page, run_to_dawn, share, starter,
  starter_in_a_link, text, try_numbers, wait_out_notices, write_three_for_turncoat, written,
}

with test_tabs

test "the copied link has the storm and the manners" {
  set_time_limit(2m)
  tab = open_page()
  choose_storm(tab, "Carousel")
  tab.click("Remove manner 1")
  tab.click("Share these manners")
  expect copied_link(tab) == "/#1/carousel/too_warm-anywhere-make_room"
}

test "a link is opened once, so a reload keeps later edits" {
  set_time_limit(2m)
  tab = open_page("/#white_howl/cozy-inside-circle")
  expect written(tab) == ["cozy inside circle"]
  expect on_show(tab) == "18:00 | White Howl"
  tab.type("Manner 1: place", "on the edge")
  tab.reload()
  expect written(tab) == ["cozy on_edge circle"]
}

test "looking at a friend's link doesn't cost the player their own manners" {
  set_time_limit(2m)
  tab = open_page()
  tab.click("Remove manner 1")
  tab.visit("/#white_howl/cozy-inside-circle")
  wait(11s)
  expect written(tab) == ["cozy inside circle"]
  tab.close()
  expect written(open_page()) == [starter[1]]
}

test "Undo brings back the player's own manners, however long after and however many links" {
  set_time_limit(2m)
  tab = open_page()
  tab.click("Remove manner 1")
  for rule in ["cozy-inside-circle", "cozy-inside-push_in", "cozy-inside-push_in"] {
    tab.visit("/#carousel/{rule}")
  }

  wait(11s)
  expect text(tab, ".borrowed")
    == "These are borrowed. Editing them moves your own to the notebook. Undo"
  tab.click("Undo")
  expect written(tab) == [starter[1]] and text(tab, ".borrowed") == ""
}

test "a link that was cut short changes nothing, and says so" {
  set_time_limit(2m)
  tab = open_page("/#white_howl/cozy-ins")
  expect written(tab).size == 2
  expect tab.is_visible(damaged)
}

test "a shared link that loses its last manner on the way is refused" {
  set_time_limit(2m)
  sender = open_page()
  write_three_for_turncoat(sender)
  sender.click("Share these manners")
  friend = open_page(copied_link(sender).cut_last('/').0, browser: "friend")
  expect written(friend) == starter
  expect friend.is_visible(damaged)
}

test "a whole link gives a friend the sender's storm, manners and score" {
  set_time_limit(2m)
  sender = open_page()
  write_three_for_turncoat(sender)
  sender.click("Share these manners")
  expect copied_link(sender)
    == "/#3/turncoat/freezing-on_edge-walk_downwind/cozy-inside-make_room/anything-anywhere-push_in"
  friend = open_page(copied_link(sender), browser: "friend")
  expect friend.is_visible("Shared manners loaded.") and written(friend) == written(sender)
  run_to_dawn(friend)
  expect on_show(friend) == "06:00 | 73 | Turncoat | The long night of Tobin Floe"
}

test "a link whose number is wrong gets the warning, and changes nothing else" {
  set_time_limit(2m)
  tab = open_page()
  run_to_dawn(tab)
  before = on_show(tab)
  expect before == "06:00 | 57 | First Snow | The long night of Una Waddles"
  refused: List<Text> = [
    "3/turncoat/freezing-on_edge-walk_downwind/cozy-inside-make_room",
    "3/turncoat",
    "3/",
    "3",
    "1/turncoat/cozy-inside-make_room/anything-anywhere-push_in",
    "01/turncoat/cozy-inside-make_room",
    "0/turncoat/",
    "6/turncoat" + "/cozy-inside-make_room".repeat(6),
  ]
  for address in refused {
    tab.visit("/#{address}")
    expect tab.is_visible(damaged) and written(tab) == starter and not tab.is_visible("Undo")
    expect on_show(tab) == before

    // The next link has to bring a warning of its own.
    wait_out_notices(tab)
  }

  run_to_dawn(tab)
  expect on_show(tab) == before
}

test "a link with no manners opens with none" {
  set_time_limit(2m)
  sender = open_page()
  choose_storm(sender, "Turncoat")
  for _ in 0..2 { sender.click("Remove manner 1") }
  sender.click("Share these manners")
  expect copied_link(sender) == "/#0/turncoat"
  friend = open_page("/#0/turncoat", browser: "friend")
  expect written(friend).is_empty()
  run_to_dawn(friend)
  expect on_show(friend) == "06:00 | 6 | Turncoat | The long night of Milo Pebble"
}

test "an older link still opens, and gains its number when it's shared again" {
  set_time_limit(2m)
  tab = open_page("/#turncoat/freezing-on_edge-walk_downwind/cozy-inside-make_room")
  expect written(tab) == ["freezing on_edge walk_downwind", "cozy inside make_room"]
  run_to_dawn(tab)
  expect on_show(tab) == "06:00 | 32 | Turncoat | The long night of Ingrid Floe"
  expect share(tab) == "/#2/turncoat/freezing-on_edge-walk_downwind/cozy-inside-make_room"
}

// link.tests pins the same nights, but runs as native code.
test "a link gives the same score and the same coldest bird in a browser" {
  set_time_limit(2m)
  tab = open_page("/#white_howl/anything-anywhere-walk_downwind")
  run_to_dawn(tab)
  expect text(tab, ".score b, #story h2") == "10 | The long night of Fitz Sleet"
  tab.visit(
    "/#carousel/cozy-inside-make_room/cozy-sheltered-walk_upwind/chilled-on_edge-walk_downwind"
  )
  run_to_dawn(tab)
  expect text(tab, ".score b, #story h2") == "14 | The long night of Ingrid Snowfoot"
}

type NoClipboard {}

NoClipboard is Copier {
  fn write(self, _address: Str) -> Copier.write { :refused }
}

test "if the browser won't copy the link, a keyboard can" with Copier = NoClipboard {} {
  set_time_limit(2m)
  tab = open_page("/#carousel/cozy-inside-circle")
  tab.press_in("Share these manners", "enter")
  expect tab.is_focused("Copy this link")
  expect tab.value("Copy this link").ends_with("/#1/carousel/cozy-inside-circle")
  tab.press("escape")
  expect tab.is_focused("Share these manners")
}

test "a damaged link leaves borrowed manners on show, and doesn't call them the player's own" {
  set_time_limit(2m)
  tab = open_page("/#1/carousel/cozy-inside-circle")
  tab.visit("/#2/turncoat/cozy-inside-circle")
  expect tab.is_visible(damaged) and written(tab) == ["cozy inside circle"]
}

test "a link to the manners that are already there changes just the storm, and says nothing" {
  set_time_limit(2m)
  tab = open_page("/#2/carousel/{starter_in_a_link}")
  expect on_show(tab) == "18:00 | Carousel"
    and text(tab, ".toast") == ""
    and not tab.is_visible("Undo")
  run_to_dawn(tab)
  expect on_show(tab) == "06:00 | 23 | Carousel | The long night of Alf Rime"
}

test "a link to the player's own manners ends a borrowing, and puts nothing in the notebook" {
  set_time_limit(2m)
  tab = open_page("/#0/turncoat")
  expect tab.is_visible("Undo") and tab.is_visible("Shared manners loaded.")
  wait_out_notices(tab)
  tab.visit("/#2/white_howl/{starter_in_a_link}")
  expect tab.is_visible("Shared manners loaded.") and on_show(tab) == "18:00 | White Howl"
  expect written(tab) == starter and not tab.is_visible("Undo") and try_numbers(tab).is_empty()
}

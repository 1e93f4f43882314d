import json
import test_tabs { BrowserTab, css, wait }
import ./helpers {
  blank_tab, choose_storm, copied_link, damaged, long_link, name_try, on_show, open_page,
  run_to_dawn, score_button, share, shown_name, starter, starter_in_a_link, starter_sentences,
  store, stored, text, try_all_four, try_manners, try_numbers, try_scores, wait_out_notices,
  written,
}
import ./link { Link }

with test_tabs

test "the copied link has the storm and the manners" {
  set_time_limit(2m)
  tab = open_page()
  choose_storm(tab, "Carousel")
  tab.click("Remove manner 1")
  tab.click("Share these manners")
  expect copied_link(tab) == "/#1/carousel/too_warm-anywhere-make_room"
}

test "a link is opened once, so a reload keeps later edits" {
  set_time_limit(2m)
  tab = open_page("/#white_howl/cozy-inside-circle")
  expect written(tab) == ["cozy inside circle"]
  expect on_show(tab) == "18:00 | White Howl"
  tab.type("Manner 1: place", "on the edge")
  tab.reload()
  expect written(tab) == ["cozy on_edge circle"]
}

test "looking at a friend's link doesn't cost the player their own manners" {
  set_time_limit(2m)
  tab = open_page()
  tab.click("Remove manner 1")
  tab.visit("/#white_howl/cozy-inside-circle")
  wait(11s)
  expect written(tab) == ["cozy inside circle"]
  tab.close()
  expect written(open_page()) == [starter[1]]
}

test "Undo brings back the player's own manners, however long after and however many links" {
  set_time_limit(2m)
  tab = open_page()
  tab.click("Remove manner 1")
  for rule in ["cozy-inside-circle", "cozy-inside-push_in", "cozy-inside-push_in"] {
    tab.visit("/#carousel/{rule}")
  }

  wait(11s)
  expect text(tab, ".borrowed")
    == "These are borrowed. Editing them moves your own to the notebook. Undo"
  tab.click("Undo")
  expect written(tab) == [starter[1]] and text(tab, ".borrowed") == ""
}

test "a link that was cut short changes nothing, and says so" {
  set_time_limit(2m)
  tab = open_page("/#white_howl/cozy-ins")
  expect written(tab).size == 2
  expect tab.is_visible(damaged)
}

fn write_three_for_turncoat(tab: BrowserTab) {
  choose_storm(tab, "Turncoat")
  tab.click("Add a manner")
  tab.type("Manner 1: feeling", "freezing")
  tab.type("Manner 1: place", "on the edge")
  tab.type("Manner 2: feeling", "cozy or warmer")
  tab.type("Manner 2: place", "inside")
  tab.type("Manner 3: action", "push toward warmth")
}

test "a shared link that loses its last manner on the way is refused" {
  set_time_limit(2m)
  sender = open_page()
  write_three_for_turncoat(sender)
  sender.click("Share these manners")
  friend = open_page(copied_link(sender).cut_last('/').0, browser: "friend")
  expect written(friend) == starter
  expect friend.is_visible(damaged)
}

test "a whole link gives a friend the sender's storm, manners and score" {
  set_time_limit(2m)
  sender = open_page()
  write_three_for_turncoat(sender)
  sender.click("Share these manners")
  expect copied_link(sender)
    == "/#3/turncoat/freezing-on_edge-walk_downwind/cozy-inside-make_room/anything-anywhere-push_in"
  friend = open_page(copied_link(sender), browser: "friend")
  expect friend.is_visible("Shared manners loaded.") and written(friend) == written(sender)
  run_to_dawn(friend)
  expect on_show(friend) == "06:00 | 73 | Turncoat | The long night of Tobin Floe"
}

test "a link whose number is wrong gets the warning, and changes nothing else" {
  set_time_limit(2m)
  tab = open_page()
  run_to_dawn(tab)
  before = on_show(tab)
  expect before == "06:00 | 57 | First Snow | The long night of Una Waddles"
  refused: List<Text> = [
    "3/turncoat/freezing-on_edge-walk_downwind/cozy-inside-make_room",
    "3/turncoat",
    "3/",
    "3",
    "1/turncoat/cozy-inside-make_room/anything-anywhere-push_in",
    "01/turncoat/cozy-inside-make_room",
    "0/turncoat/",
    "6/turncoat" + "/cozy-inside-make_room".repeat(6),
  ]
  for address in refused {
    tab.visit("/#{address}")
    expect tab.is_visible(damaged) and written(tab) == starter and not tab.is_visible("Undo")
    expect on_show(tab) == before

    // The next link has to bring a warning of its own.
    wait_out_notices(tab)
  }

  run_to_dawn(tab)
  expect on_show(tab) == before
}

test "a link with no manners opens with none" {
  set_time_limit(2m)
  sender = open_page()
  choose_storm(sender, "Turncoat")
  for _ in 0..2 { sender.click("Remove manner 1") }
  sender.click("Share these manners")
  expect copied_link(sender) == "/#0/turncoat"
  friend = open_page("/#0/turncoat", browser: "friend")
  expect written(friend).is_empty()
  run_to_dawn(friend)
  expect on_show(friend) == "06:00 | 6 | Turncoat | The long night of Milo Pebble"
}

test "an older link still opens, and gains its number when it's shared again" {
  set_time_limit(2m)
  tab = open_page("/#turncoat/freezing-on_edge-walk_downwind/cozy-inside-make_room")
  expect written(tab) == ["freezing on_edge walk_downwind", "cozy inside make_room"]
  run_to_dawn(tab)
  expect on_show(tab) == "06:00 | 32 | Turncoat | The long night of Ingrid Floe"
  expect share(tab) == "/#2/turncoat/freezing-on_edge-walk_downwind/cozy-inside-make_room"
}

// link.tests pins the same nights, but runs as native code.
test "a link gives the same score and the same coldest bird in a browser" {
  set_time_limit(2m)
  tab = open_page("/#white_howl/anything-anywhere-walk_downwind")
  run_to_dawn(tab)
  expect text(tab, ".score b, #story h2") == "10 | The long night of Fitz Sleet"
  tab.visit(
    "/#carousel/cozy-inside-make_room/cozy-sheltered-walk_upwind/chilled-on_edge-walk_downwind"
  )
  run_to_dawn(tab)
  expect text(tab, ".score b, #story h2") == "14 | The long night of Ingrid Snowfoot"
}

type NoClipboard {}

NoClipboard is Copier {
  fn write(self, _address: Str) -> Copier.write { :refused }
}

test "if the browser won't copy the link, a keyboard can" with Copier = NoClipboard {} {
  set_time_limit(2m)
  tab = open_page("/#carousel/cozy-inside-circle")
  tab.press_in("Share these manners", "enter")
  expect tab.is_focused("Copy this link")
  expect tab.value("Copy this link").ends_with("/#1/carousel/cozy-inside-circle")
  tab.press("escape")
  expect tab.is_focused("Share these manners")
}

test "a damaged link leaves borrowed manners on show, and doesn't call them the player's own" {
  set_time_limit(2m)
  tab = open_page("/#1/carousel/cozy-inside-circle")
  tab.visit("/#2/turncoat/cozy-inside-circle")
  expect tab.is_visible(damaged) and written(tab) == ["cozy inside circle"]
}

test "a friend reads a try's name, and their own try takes it at dawn" {
  set_time_limit(2m)
  sender = open_page()
  try_all_four(sender)
  name_try(sender, 1, "  Slow shuffle ")
  choose_storm(sender, "Turncoat")
  friend = open_page(share(sender), browser: "friend")
  expect friend.is_visible("Shared manners loaded: Slow shuffle")
    and friend.count(css(".toast")) == 1
  expect try_numbers(friend).is_empty()
  run_to_dawn(friend)
  expect on_show(friend) == "06:00 | 21 | Turncoat | The long night of Juno Sleet"
  expect shown_name(friend, 1) == "Slow shuffle" and try_scores(friend, 1) == "– 21 – –"
}

test "a link's name replaces no other, stays with its manners, and leaves the link once cleared" {
  set_time_limit(4m)
  sender = open_page()
  try_all_four(sender)
  sender.visit(long_link)
  expect sender.is_visible("Shared manners loaded.")
  try_all_four(sender)
  name_try(sender, 2, "Zoë's ring")
  address = share(sender)

  second = open_page(long_link, browser: "second")
  run_to_dawn(second)
  name_try(second, 1, "Mine")
  second.visit(address)
  expect second.is_visible("Shared manners loaded: Zoë's ring")
  try_all_four(second)
  expect shown_name(second, 1) == "Mine" and try_scores(second, 1) == "72 73 63 45 45"

  third = open_page(address, browser: "third")
  third.click("Remove manner 3")
  run_to_dawn(third)
  expect on_show(third) == "06:00 | 32 | Turncoat | The long night of Ingrid Floe"
  expect try_numbers(third) == [2, 1] and text(third, ".given-name") == ""
  expect try_manners(third, 1) == starter_sentences
  expect try_scores(third, 2) == "– 32 – –"
  expect share(third) == "/#2/turncoat/freezing-on_edge-walk_downwind/cozy-inside-make_room"

  name_try(sender, 2, "")
  expect share(sender) == long_link
}

// The long link's manners, named "Ring".
const ring_link = long_link.replace("#", "#named/UmluZw/")

test "a reload or another link forgets a waiting name" {
  set_time_limit(2m)
  (between, name) = each(("reload", none), ("plain", none), ("other", none), ("named", some("a")))
  tab = open_page()
  write_three_for_turncoat(tab)
  tab.visit(ring_link)
  match between {
    "reload" => tab.reload()
    "plain" => tab.visit(long_link)
    "named" => tab.visit(long_link.replace("#", "#named/YQ/"))
    else => {
      tab.visit("/#named/YQ/0/turncoat")
      tab.click("Undo")
    }
  }

  run_to_dawn(tab)
  expect written(tab).size == 3 and try_numbers(tab) == [1] and shown_name(tab, 1) == name
}

test "a name waits through other nights and a damaged link, and is given just once" {
  set_time_limit(3m)
  tab = open_page(ring_link)
  tab.click("Remove manner 3")
  run_to_dawn(tab)
  tab.visit(ring_link.cut_last('/').0)
  expect tab.is_visible(damaged)
  tab.click("Add a manner")
  tab.type("Manner 3: action", "push toward warmth")
  expect share(tab) == long_link
  try_all_four(tab)
  expect [1, 2, 3].map(number => shown_name(tab, number)) == [none, none, "Ring"]
  name_try(tab, 3, "")
  run_to_dawn(tab)
  expect shown_name(tab, 3) is none
}

test "a link doesn't name a try before dawn, or replace a name that another tab gave unheard" {
  set_time_limit(2m)
  tab = open_page(long_link)
  run_to_dawn(tab)
  before = stored(tab, :notebook) else panic("a night was saved")
  tab.visit(ring_link)
  tab.click("Run the blizzard")
  expect stored(tab, :notebook) == before
  store(tab, :notebook, before.replace(`"name":""`, `"name":"Mine"`), is_heard: false)
  tab.click("Skip to dawn")
  expect shown_name(tab, 1) == "Mine"
}

test "a name of any kind comes through a link, and its notice fits a phone" {
  set_time_limit(2m)
  sender = open_page()
  run_to_dawn(sender)
  friend = open_page(browser: "friend")
  friend.resize(360, 740)
  for name in ["W".repeat(24), "<i>50%/%2F #1?&+ 🇳🇴."] {
    name_try(sender, 1, name)
    friend.visit(share(sender))
    expect friend.is_visible("Shared manners loaded: {name}")
    expect not friend.overflows_horizontally(css(".toast"))
    expect friend.bounding_boxes(css(".toast"))
      .all(box => 0.0 <= box.x and box.x + box.width <= 360.0)
  }
}

test "a damaged link in a background tab gives its warning when the tab is seen" {
  set_time_limit(2m)
  tab = open_page("/#3/turncoat/freezing-on_edge-walk_down", is_hidden: true)
  wait(15s)
  tab.show()
  expect tab.is_visible(damaged)
  wait(3s)
  expect tab.is_visible(damaged) and written(tab) == starter
  expect on_show(tab) == "18:00 | First Snow"
}

test "a named link in a background tab says its name once, and gives it at dawn" {
  set_time_limit(2m)
  tab = open_page("/#named/U2xvdyBzaHVmZmxl/2/turncoat/{starter_in_a_link}", is_hidden: true)
  wait(15s)
  tab.show()
  wait(3s)
  expect tab.is_visible("Shared manners loaded: Slow shuffle")
  wait(3s)
  tab.hide()
  tab.show()
  expect tab.count(css(".toast")) == 0
  run_to_dawn(tab)
  expect try_scores(tab, 1) == "– 21 – –" and shown_name(tab, 1) == "Slow shuffle"
}

test "any link's notice lasts five seconds from when its tab is first seen" {
  set_time_limit(3m)
  (address, notice) = each(
    ("/#1/carousel/cozy-inside-circle", "Shared manners loaded."),
    ("/#named/YQ/1/carousel/cozy-inside-circle", "Shared manners loaded: a"),
    ("/#named/YQ/2/carousel/{starter_in_a_link}", "Shared manners loaded: a"),
    ("/#1/carousel", damaged),
  )

  // A browser may put a background tab away, and load its address again when it's wanted.
  (was_open, time_unseen, is_reloaded) =
    each((false, 2s, false), (false, 1m, true), (true, 1m, false))
  tab = open_page(if was_open { "/" } else { address }, is_hidden: true)
  if was_open {
    tab.show()
    tab.hide()
    tab.visit(address)
  }

  wait(time_unseen)
  if is_reloaded { tab.reload() }
  tab.show()
  wait(4500ms)
  expect tab.is_visible(notice) and tab.count(css(".toast")) == 1
  wait(1500ms)
  tab.hide()
  tab.show()
  expect tab.count(css(".toast")) == 0
}

test "a link's manners are there with its notice, whatever other tabs saved before it was seen" {
  set_time_limit(2m)
  tab = open_page("/#named/YQ/2/carousel/{starter_in_a_link}", is_hidden: true)
  store(tab, :own_manners, "[]", is_heard: each(true, false))
  tab.show()
  expect tab.is_visible("Shared manners loaded: a") and written(tab) == starter
}

test "a link whose name has a line break is damaged, and one with a space isn't" {
  set_time_limit(2m)
  tab = open_page()
  for name in ["YQpi", "YQ1i"] {
    tab.visit("/#named/{name}/0/turncoat")
    expect tab.is_visible(damaged) and written(tab) == starter
    expect on_show(tab) == "18:00 | First Snow"
    wait_out_notices(tab)
  }

  tab.visit("/#named/YSBi/0/turncoat")
  expect tab.is_visible("Shared manners loaded: a b")
}

// What an earlier page saved, once it had taken #named/YQpi/0/turncoat to dawn and pinned the try.
const earlier_bests = `{"bests":[{"storm":"turncoat","score":6,"rules":[]}]}`

const earlier_notebook = `{"tries":[{"number":1,"rules":[],"scores":[null,6,null,null],`
  + `"is_pinned":true,"name":"a\nb"}],"next_number":2}`

test "a name that was saved with a line break is shown and shared with a space" {
  set_time_limit(2m)
  tab = blank_tab()
  store(tab, :bests, earlier_bests)
  store(tab, :notebook, earlier_notebook)
  tab.visit("/")
  expect tab.attribute("Pin try 1", "aria-pressed") == "true" and try_scores(tab, 1) == "– 6 – –"
  expect shown_name(tab, 1) == "a b"
  tab.click(score_button(1, "Turncoat"))
  expect share(tab) == "/#named/YSBi/0/turncoat"
}

test "whatever breaks an earlier tab saves in a name, it's shown and shared with one space for each" {
  set_time_limit(2m)
  tab = open_page()
  store(tab, :bests, earlier_bests)
  store(tab, :notebook, earlier_notebook)
  tab.click(score_button(1, "Turncoat"))
  tab.click("Pause")

  // A carriage return and a line feed count as one character, so each of these has up to 24.
  for line_break in ["\n", "\r", "\r\n"] {
    for count in [1, 22] {
      (saved_as, shown) = ("a{line_break.repeat(count)}b", "a{" ".repeat(count)}b")
      store(tab, :notebook, earlier_notebook.replace(`"a\nb"`, json.encode(saved_as)))
      tab.click("Rename try 1")
      expect tab.value(css("dialog input")) == shown
      tab.click("Cancel")
      expect link.decode(share(tab).cut('#').1 else "")
        == Link { storm: :turncoat, rules: [], name: shown }
    }
  }
}

test "a link to the manners that are already there changes just the storm, and says nothing" {
  set_time_limit(2m)
  tab = open_page("/#2/carousel/{starter_in_a_link}")
  expect on_show(tab) == "18:00 | Carousel"
    and text(tab, ".toast") == ""
    and not tab.is_visible("Undo")
  run_to_dawn(tab)
  expect on_show(tab) == "06:00 | 23 | Carousel | The long night of Alf Rime"
}

test "a link to the player's own manners ends a borrowing, and puts nothing in the notebook" {
  set_time_limit(2m)
  tab = open_page("/#0/turncoat")
  expect tab.is_visible("Undo") and tab.is_visible("Shared manners loaded.")
  wait_out_notices(tab)
  tab.visit("/#2/white_howl/{starter_in_a_link}")
  expect tab.is_visible("Shared manners loaded.") and on_show(tab) == "18:00 | White Howl"
  expect written(tab) == starter and not tab.is_visible("Undo") and try_numbers(tab).is_empty()
}

test "a hidden tab that's sent two links opens only the last" {
  set_time_limit(2m)
  tab = open_page()
  tab.hide()
  for address in ["/#named/UmluZw/0/turncoat", "/#0/carousel"] { tab.visit(address) }
  tab.show()
  expect tab.is_visible("Shared manners loaded.") and tab.count(css(".toast")) == 1
  expect on_show(tab) == "18:00 | Carousel"
  run_to_dawn(tab)
  expect try_scores(tab, 1) == "– – 7 –" and shown_name(tab, 1) is none
}

test "a name waits for a dawn in the tab that opened its link" {
  set_time_limit(2m)
  tabs = [open_page("/#named/UmluZw/0/turncoat"), open_page("/#0/carousel")]
  run_to_dawn(tabs[1])
  for either in tabs {
    expect try_scores(either, 1) == "– – 7 –" and shown_name(either, 1) is none
  }

  run_to_dawn(tabs[0])
  for either in tabs {
    expect try_scores(either, 1) == "– 6 7 –" and shown_name(either, 1) == "Ring"
  }
}

test "a night that's run to mend a lost best doesn't give a waiting name" {
  set_time_limit(2m)
  tab = open_page()
  run_to_dawn(tab)
  tab.visit("/#named/UmluZw/2/turncoat/{starter_in_a_link}")
  store(tab, :bests, none, is_heard: false)
  tab.hide()
  tab.show()
  expect stored(tab, :bests) is not none
  choose_storm(tab, "First Snow")
  expect text(tab, ".best b") == "57" and shown_name(tab, 1) is none
  choose_storm(tab, "Turncoat")
  run_to_dawn(tab)
  expect try_scores(tab, 1) == "57 21 – –" and shown_name(tab, 1) == "Ring"
}

test "a named link with five manners is shared again just as it came" {
  set_time_limit(2m)
  address = "/#named/Rml2ZSBmb3IgdGhlIGhvd2w/5/white_howl/cozy-anywhere-make_room"
    + "/freezing-by_freezing-walk_downwind/freezing-in_wind-circle/chilled-sheltered-stand_still"
    + "/anything-anywhere-push_in"
  tab = open_page(address)
  expect tab.is_visible("Shared manners loaded: Five for the howl")
  run_to_dawn(tab)
  expect on_show(tab) == "06:00 | 15 | White Howl | The long night of Kip Waddles"
  expect share(tab) == address
}

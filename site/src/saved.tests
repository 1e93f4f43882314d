import test_tabs { css, wait }
import ./helpers { choose_storm, open_page, run_to_dawn, text, written }

with test_tabs

test "a best score outlasts a worse run and a reload, and its manners can be brought back" {
  set_time_limit(2m)
  tab = open_page()
  starter = written(tab)
  run_to_dawn(tab)
  expect not tab.is_visible("Use those manners")
  tab.click("Remove manner 1")
  run_to_dawn(tab)
  tab.reload()
  expect written(tab) == ["too_warm anywhere make_room"]
  expect text(tab, ".best b") == "57" and tab.count(css(".storms .won")) == 1
  tab.click("Use those manners")
  expect written(tab) == starter
  tab.click("Undo")
  expect written(tab) == ["too_warm anywhere make_room"]
  tab.click("Use those manners")
  tab.click("Add a manner")
  wait(500ms)
  expect not tab.is_visible("Undo")
}

test "an edit in one tab doesn't erase what was written in another" {
  set_time_limit(2m)
  (first, second) = (open_page(), open_page())
  first.click("Add a manner")
  first.type("Manner 3: action", "circle the huddle")
  second.click("Remove manner 1")
  first.reload()
  expect written(first) == ["too_warm anywhere make_room", "anything anywhere circle"]
}

test "a tab that slept through another's edit catches up when it's shown" {
  set_time_limit(2m)
  tab = open_page()
  tab.hide()
  tab.store(:local, "huddle.draft", "[]", is_heard: false)
  tab.show()
  tab.click("Add a manner")
  expect written(tab) == ["anything anywhere stand_still"]
}

test "a friend's manners stay on show while the player edits their own in another tab" {
  set_time_limit(2m)
  (own, friends) = (open_page(), open_page("/#carousel/cozy-inside-circle"))
  own.click("Remove manner 1")
  expect written(friends) == ["cozy inside circle"]
  friends.click("Undo")
  expect written(friends) == ["too_warm anywhere make_room"] and written(own) == written(friends)
}

test "edits that can't be saved stay in the editor, and the player is told" {
  set_time_limit(2m)
  tab = open_page()
  tab.set_storage_full(true)
  tab.click("Remove manner 1")
  tab.hide()
  tab.show()
  expect written(tab) == ["too_warm anywhere make_room"]
  expect tab.is_visible("Your changes couldn't be saved on this device.")
}

test "a night that's left before dawn sets no record" {
  set_time_limit(2m)
  tab = open_page()
  tab.click("Run the blizzard")
  tab.reload()
  expect text(tab, ".best") == "Stars at 40, 65 and 78."
}

test "saved text that can't be read is passed over" {
  set_time_limit(2m)
  tab = open_page()
  tab.store(:local, "huddle.draft", `[{"feeling":"peckish"}]`)
  tab.store(:local, "huddle.records", "krill")
  tab.reload()
  expect written(tab).size == 2 and tab.count(css(".storms .won")) == 0
}

test "a best that the first version saved keeps its stars, and its manners earn it again" {
  set_time_limit(2m)
  tab = open_page()
  walk = `{"feeling":"chilled","place":"anywhere","action":"walk_downwind"}`
  share = `{"feeling":"cozy","place":"anywhere","action":"make_room"}`
  tab.store(
    :local,
    "huddle.records",
    `{"bests":[{"storm":"turncoat","score":62,"rules":` + "[{walk},{share}]" + `}]}`,
  )
  tab.reload()
  choose_storm(tab, "Turncoat")
  expect text(tab, ".best b") == "62" and tab.count(css(".storms .won")) == 2
  expect text(tab, ".best").starts_with("Stars at 35, 55 and 70.")
  tab.click("Use those manners")
  run_to_dawn(tab)
  expect text(tab, ".score b") == "62" and tab.count(css(".verdict .won")) == 2
}

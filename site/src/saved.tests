import test_tabs { css, wait }
import ./helpers {
  Save, long_link, open_page, run_to_dawn, starter, store, stored, text, try_all_four, try_scores,
  written,
}

with test_tabs

test "a best score outlasts a worse run and a reload, and its manners can be brought back" {
  set_time_limit(2m)
  tab = open_page()
  expect written(tab) == starter
  run_to_dawn(tab)
  expect not tab.is_visible("Use those manners")
  tab.click("Remove manner 1")
  run_to_dawn(tab)
  tab.reload()
  expect written(tab) == [starter[1]]
  expect text(tab, ".best b") == "57" and tab.count(css(".storms .won")) == 1
  tab.click("Use those manners")
  expect written(tab) == starter
  tab.click("Undo")
  expect written(tab) == [starter[1]]
  tab.click("Use those manners")
  tab.click("Add a manner")
  wait(500ms)
  expect not tab.is_visible("Undo")
}

test "an edit in one tab doesn't erase what was written in another" {
  set_time_limit(2m)
  (first, second) = (open_page(), open_page())
  first.click("Add a manner")
  first.type("Manner 3: action", "circle the huddle")
  second.click("Remove manner 1")
  first.reload()
  expect written(first) == [starter[1], "anything anywhere circle"]
}

test "a tab that slept through another's edit catches up when it's shown" {
  set_time_limit(2m)
  tab = open_page()
  tab.hide()
  store(tab, :own_manners, "[]", is_heard: false)
  tab.show()
  tab.click("Add a manner")
  expect written(tab) == ["anything anywhere stand_still"]
}

test "a friend's manners stay on show while the player edits their own in another tab" {
  set_time_limit(2m)
  (own, friends) = (open_page(), open_page("/#carousel/cozy-inside-circle"))
  own.click("Remove manner 1")
  expect written(friends) == ["cozy inside circle"]
  friends.click("Undo")
  expect written(friends) == [starter[1]] and written(own) == written(friends)
}

test "edits that can't be saved stay in the editor, and the player is told" {
  set_time_limit(2m)
  tab = open_page()
  tab.set_storage_full(true)
  tab.click("Remove manner 1")
  tab.hide()
  tab.show()
  expect written(tab) == [starter[1]]
  expect tab.is_visible("Your changes couldn't be saved on this device.")
}

test "a night that's left before dawn sets no best" {
  set_time_limit(2m)
  tab = open_page()
  tab.click("Run the blizzard")
  tab.reload()
  expect text(tab, ".best") == "Stars at 40, 65 and 78."
}

test "saved text that can't be read is passed over" {
  set_time_limit(2m)
  tab = open_page()
  store(tab, :own_manners, `[{"feeling":"peckish"}]`)
  store(tab, :bests, "krill")
  tab.reload()
  expect written(tab).size == 2 and tab.count(css(".storms .won")) == 0
}

test "a tab that missed another's tries and bests doesn't erase them" {
  set_time_limit(2m)
  (tab, other) = (open_page(), open_page(long_link, browser: "other"))
  run_to_dawn(other)
  for save in [Save.bests, Save.notebook] { store(tab, save, stored(other, save), is_heard: false) }

  run_to_dawn(tab)
  expect [1, 2].map(number => try_scores(tab, number)) == ["– 73 – –", "57 – – –"]
}

test "if the bests are lost, the notebook's highest nights earn them again" {
  set_time_limit(3m)
  tab = open_page()
  run_to_dawn(tab)
  tab.type("Manner 2: feeling", "cozy or warmer")
  try_all_four(tab)
  store(tab, :bests, "krill", is_heard: false)
  tab.reload()
  expect text(tab, ".best b") == "75" and tab.count(css(".storms .won")) == 6
  expect [1, 2].map(number => try_scores(tab, number)) == ["57 – – –", "75 62 34 25 25"]
}

test "a saved score that's above its best isn't believed" {
  set_time_limit(2m)
  tab = open_page()
  run_to_dawn(tab)
  store(tab, :notebook, stored(tab, :notebook)?.replace("57", "99"))
  expect try_scores(tab, 1) == "57 – – –" and text(tab, ".best b") == "57"
}

test "scores that can't be saved still show, and are saved with the next that can be" {
  set_time_limit(2m)
  tab = open_page()
  tab.set_storage_full(true)
  try_all_four(tab)
  expect try_scores(tab, 1) == "57 21 23 18 18"
  expect tab.is_visible("Your changes couldn't be saved on this device.")
  tab.set_storage_full(false)
  tab.click("Remove manner 2")
  run_to_dawn(tab)
  tab.reload()
  expect [1, 2].map(number => try_scores(tab, number)) == ["57 21 23 18 18", "52 – – –"]
}

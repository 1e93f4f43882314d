import random
import test_tabs { BrowserTab, wait }
import ./helpers {
  long_link, open_page, run_to_dawn, score_button, starter_sentences, store, stored, text,
  try_manners, try_numbers, try_scores, wait_out_notices, written,
}

with test_tabs

type Edit = add | remove | rewrite
type Look = open_link | open_bare_link | use_best | undo | linger | reload

const best = `{"bests":[{"storm":"first_snow","score":0,"rules":[]}]}`

// Every edit changes the list, so one that can't be made gives way to one that can.
fn make(tab: BrowserTab, change: Edit) {
  size = written(tab).size
  match change {
    :rewrite if size > 0 and tab.value("Manner {size}: place") != "in_wind" =>
      tab.type("Manner {size}: place", "in the wind")
    :remove if size > 0 => tab.click("Remove manner 1")
    else => tab.click(if size == 5 { "Remove manner 5" } else { "Add a manner" })
  }
}

fn have(tab: BrowserTab, look: Look) {
  match look {
    :open_link => tab.visit("/#first_snow/cozy-inside-circle")
    :open_bare_link => tab.visit("/#first_snow")
    :use_best => if tab.is_visible("Use those manners") { tab.click("Use those manners") }
    :undo => if tab.is_visible("Undo") { tab.click("Undo") }
    :linger => wait(11s)
    :reload => tab.reload()
  }
}

// Opening the page is slow, so this draws one long session and checks it after every deed.
test "whatever the player looks at, and in whichever tab, their last edit is what's kept" {
  set_time_limit(5m)
  tabs = [open_page(), open_page()]
  store(tabs[0], :bests, best)
  var own = written(tabs[0]), kept = stored(tabs[0], :own_manners), dice = random.new(1)
  for _ in 0..60 {
    tab = tabs[dice.below(2)]
    if dice.below(3) == 0 {
      make(tab, Edit.all[dice.below(Edit.all.size)])
      (own, kept) = (written(tab), stored(tab, :own_manners))
    } else {
      look = Look.all[dice.below(Look.all.size)]
      have(tab, look)
      expect stored(tab, :own_manners) == kept
      if look is :undo | :reload { expect written(tab) == own }
    }

    // A tab that showed anything else with no warning would save it at the next edit.
    for either in tabs { expect either.is_visible("Undo") or written(either) == own }
  }
}

test "an edit to borrowed manners moves the player's own to the notebook, run or not" {
  set_time_limit(2m)
  tab = open_page()
  tab.click("Remove manner 2")
  tab.visit(long_link)
  expect try_numbers(tab).is_empty()
  for manner in [3, 2] { tab.click("Remove manner {manner}") }
  expect try_numbers(tab) == [1] and try_scores(tab, 1) == "– – – –"
  expect try_manners(tab, 1) == [starter_sentences[0]]
  tab.click(score_button(1, "First Snow"))
  tab.click("Skip to dawn")
  expect text(tab, ".score b, #story h2") == "52 | The long night of Mabel Snowfoot"
}

test "if the notebook can't be saved, an edit to borrowed manners leaves the player's own alone" {
  set_time_limit(2m)
  tab = open_page()
  tab.click("Remove manner 2")
  tab.visit(long_link)
  tab.set_storage_full(true)
  tab.click("Remove manner 3")
  expect written(tab).size == 2 and tab.is_visible("Undo")
  expect tab.is_visible("Your changes couldn't be saved on this device.")
  tab.set_storage_full(false)
  tab.click("Remove manner 2")
  tab.reload()
  expect written(tab) == ["freezing on_edge walk_downwind"]
  expect text(tab, ".tries li") == starter_sentences[0]
}

test "a best or a try says that it has loaded its manners, unless they were already there" {
  set_time_limit(2m)
  tab = open_page()
  run_to_dawn(tab)
  tab.click("Remove manner 2")
  tab.click("Use those manners")
  expect tab.is_visible("Your best manners are back.")
  tab.click("Undo")
  tab.press_in(score_button(1, "Turncoat"), "enter")
  expect tab.is_visible("Try 1's manners loaded.")
  wait_out_notices(tab)
  tab.click(score_button(1, "White Howl"))
  expect text(tab, ".toast") == ""
  tab.click("Skip to dawn")
  expect try_scores(tab, 1) == "57 – – 18"
}

import json
import test_tabs { BrowserTab, css, wait }
import ./helpers {
  long_link, name_try, nth_list, on_show, open_page, run_to_dawn, score_button, shown_name, starter,
  starter_sentences, store, text, try_all_four, try_manners, try_numbers, try_scores, written,
}
import ./manners
import ./notebook { Notebook }
import ./scores { Bests }

with test_tabs

test "the header leads to the notebook, which says what it holds and how to fill it" {
  set_time_limit(2m)
  tab = open_page()
  tab.resize(360, 740)
  tab.press_in("Notebook", "enter")
  expect tab.is_focused(css("#notebook"))
  expect 0.0 <= tab.bounding_box(css("#notebook h2")).y < 700.0
  expect text(tab, ".room").starts_with("It holds 30 tries, and has 0 now.")
  expect text(tab, ".no-tries").contains("Run a night to dawn")
}

// The storms in which a try is marked highest, counted from 1.
fn crowns(tab: BrowserTab, number: Int) -> List<Int> {
  [1, 2, 3, 4].filter(
    at => tab.is_visible(css("#try-{number} > :nth-child({at + 2}) .highest svg"))
  )
}

fn in_editor(tab: BrowserTab) -> Text { text(tab, "tr[aria-current] .try-name, .tries .badge") }

fn ordered_by(tab: BrowserTab, label: Str) -> List<Int> {
  tab.type("Order by", label)
  try_numbers(tab)
}

test "tries are written down as the player goes" {
  set_time_limit(3m)
  tab = open_page()
  tab.click("Run the blizzard")
  tab.click("Pause")
  expect try_numbers(tab).is_empty()
  tab.type("Manner 2: feeling", "cozy or warmer")
  tab.click("Skip to dawn")
  expect try_numbers(tab) == [1] and try_scores(tab, 1) == "57 – – –"
  expect tab.count(css("#try-1 .won")) == 1 and in_editor(tab) == ""
  expect try_manners(tab, 1) == starter_sentences

  own = written(tab)
  try_all_four(tab)
  expect try_scores(tab, 2) == "75 62 34 25 25" and in_editor(tab) == "Try 2 | In the editor"
  expect List.filled_by(4, at => tab.count(css("[role=tab]:nth-of-type({at + 1}) .won")))
    == [2, 2, 1, 1]
  expect on_show(tab) == "06:00 | 57 | First Snow | The long night of Una Waddles"
  try_all_four(tab)
  expect try_numbers(tab) == [2, 1]

  tab.visit(long_link)
  try_all_four(tab)
  expect try_scores(tab, 3) == "72 73 63 45 45"
  expect [1, 2, 3].map(number => crowns(tab, number)) == [[], [1], [2, 3, 4]]
  expect ordered_by(tab, "First Snow") == [2, 3, 1] and ordered_by(tab, "Worst") == [3, 2, 1]
  tab.reload()
  expect try_numbers(tab) == [3, 2, 1] and written(tab) == own and not tab.is_visible("Undo")

  expect tab.name_of(score_button(1, "Turncoat")) == "Watch try 1 in Turncoat: not run yet"
  expect tab.name_of(score_button(3, "Turncoat"))
    == "Watch try 3 in Turncoat: 73, 3 of 3 stars, highest"
  tab.click(score_button(1, "Turncoat"))
  expect written(tab) == starter
  expect on_show(tab) == "18:00 | Turncoat" and tab.is_visible("Pause")
  tab.click("Skip to dawn")
  expect on_show(tab) == "06:00 | 21 | Turncoat | The long night of Juno Sleet"
  expect try_scores(tab, 1) == "57 21 – –" and text(tab, ".best b") == "73"
  tab.click("Undo")
  expect written(tab) == own
}

test "manners in another order are another try, ties are all marked, and a Worst can be 0" {
  set_time_limit(2m)
  tab = open_page()
  try_all_four(tab)
  tab.press_in(css(".rules li:nth-of-type(2) > button"), "space")
  tab.press("up")
  tab.press("space")
  wait(500ms)
  try_all_four(tab)
  for number in [1, 2] {
    expect try_scores(tab, number) == "57 21 23 18 18" and crowns(tab, number) == [1, 2, 3, 4]
  }

  for _ in 0..2 { tab.click("Remove manner 1") }
  try_all_four(tab)
  expect try_scores(tab, 3) == "0 6 7 5 0" and crowns(tab, 3).is_empty()
  expect tab.has_text(css("#try-3"), "No manners at all")
  expect ordered_by(tab, "First Snow") == [2, 1, 3] and ordered_by(tab, "Worst") == [2, 1, 3]
  expect ordered_by(tab, "Number") == [3, 2, 1]
}

test "a keyboard can choose a score, and the night plays in view with the same score at dawn" {
  set_time_limit(3m)
  tab = open_page()
  tab.resize(360, 740)
  try_all_four(tab)
  for storm in Storm.all {
    noted = text(tab, "#try-1 > :nth-child({Int(storm) + 3}) b")
    tab.press_in(score_button(1, storm.title), "enter")
    theater = tab.bounding_box(css("#theater"))
    expect tab.is_focused(css("#theater"))
    expect 0.0 <= theater.y and theater.y + theater.height <= 740.0
    expect on_show(tab) == "18:00 | {storm.title}" and not tab.is_visible("Undo")
    tab.click("Skip to dawn")
    expect text(tab, ".score b") == noted
  }
}

// Saves 30 tries, last run in the order of their numbers. One holds all four bests.
fn fill(tab: BrowserTab, pins: Int, best: Int = 2) {
  var notebook = Notebook(), bests = Bests {}
  for number in 1..=30 {
    if number == best {
      for outcome in scores.in_every_storm(manners.starter) {
        bests.offer(outcome)
        notebook.write_down(outcome, bests)
      }
    } else {
      notebook.put(nth_list(number), bests)
    }

    if number <= pins { expect notebook.set_pinned(number, true) }
  }

  store(tab, :bests, json.encode(bests))
  store(tab, :notebook, json.encode(notebook))
}

fn run_list(tab: BrowserTab, list: Int) {
  store(tab, :own_manners, json.encode(nth_list(list)))
  run_to_dawn(tab)
}

fn missing(tab: BrowserTab, last: Int) -> List<Int> {
  shown = try_numbers(tab)
  expect shown.size == 30 and shown[0] == last
  List.filled_by(last, at => at + 1).filter(number => not shown.has(number))
}

test "a full notebook makes room, but not by a try that's pinned, a best or just run" {
  set_time_limit(3m)
  tab = open_page()
  fill(tab, 0)
  tab.click("Pin try 1")
  run_list(tab, 3)
  run_list(tab, 31)
  expect missing(tab, 31) == [4]
  run_list(tab, 4)
  expect missing(tab, 32) == [4, 5]
}

test "naming a try neither pins it nor counts as running it" {
  set_time_limit(3m)
  tab = open_page()
  fill(tab, 0, best: 1)
  store(tab, :own_manners, json.encode(nth_list(31)))
  name_try(tab, 1, "Keeper")
  name_try(tab, 2, "Spare")
  expect shown_name(tab, 2) == "Spare"
  tab.visit(long_link)
  tab.click("Remove manner 1")
  expect missing(tab, 31) == [2] and text(tab, ".given-name") == "Keeper"
  expect shown_name(tab, 1) == "Keeper" and try_scores(tab, 1) == "57 21 23 18 18"
}

test "a pin beyond 20 is refused with a reason, and a full notebook fits every width" {
  set_time_limit(3m)
  tab = open_page()
  fill(tab, 19)
  for number in [20, 21] { tab.press_in("Pin try {number}", "space") }
  expect tab.count(css(".pin[aria-pressed=true]")) == 20
  expect text(tab, "#try-21 [role=alert]").starts_with("Only 20 tries can be pinned")
  for width in [360, 901, 1280] {
    tab.resize(width, 740)
    expect not tab.overflows_horizontally(css("html, .tries, .result"))
  }

  for number in [1, 21] { tab.click("Pin try {number}") }
  expect text(tab, ".tries [role=alert]") == ""
  tab.reload()
  expect [1, 20, 21].map(number => tab.attribute("Pin try {number}", "aria-pressed"))
    == ["false", "true", "true"]
}

test "a night that's replayed to dawn is written down again, if its try has gone since" {
  set_time_limit(2m)
  tab = open_page()
  run_list(tab, 31)
  fill(tab, 0)
  expect in_editor(tab) == ""
  tab.click("Play")
  tab.click("Skip to dawn")
  expect in_editor(tab) == "Try 31 | In the editor" and missing(tab, 31) == [1]
}

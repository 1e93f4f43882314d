// What earlier versions of the page saved, written out so that it can't change with the code.
import json
import test_tabs { BrowserTab, css }
import ./helpers {
  blank_tab, choose_storm, open_page, run_to_dawn, score_button, share, shown_name, starter, store,
  stored, text, try_numbers, try_scores, written,
}
import ./link { Link }

with test_tabs

test "a best that the first version saved keeps its stars, and its manners earn it again" {
  set_time_limit(2m)
  tab = open_page()
  walk = `{"feeling":"chilled","place":"anywhere","action":"walk_downwind"}`
  room = `{"feeling":"cozy","place":"anywhere","action":"make_room"}`
  store(
    tab,
    :bests,
    `{"bests":[{"storm":"turncoat","score":62,"rules":` + "[{walk},{room}]" + `}]}`,
  )
  tab.reload()
  choose_storm(tab, "Turncoat")
  expect text(tab, ".best b") == "62" and tab.count(css(".storms .won")) == 2
  expect text(tab, ".best").starts_with("Stars at 35, 55 and 70.")
  tab.click("Use those manners")
  run_to_dawn(tab)
  expect text(tab, ".score b") == "62" and tab.count(css(".verdict .won")) == 2
}

// Three bests from before there was a notebook, which aren't saved in the order of the storms.
fn store_old_bests(tab: BrowserTab) {
  starting = `[{"feeling":"chilled","place":"anywhere","action":"walk_downwind"},`
    + `{"feeling":"too_warm","place":"anywhere","action":"make_room"}]`
  linked = `[{"feeling":"freezing","place":"on_edge","action":"walk_downwind"},`
    + `{"feeling":"cozy","place":"inside","action":"make_room"},`
    + `{"feeling":"anything","place":"anywhere","action":"push_in"}]`
  entries: List<Text> = [
    `{"storm":"carousel","score":63,"rules":` + linked + "}",
    `{"storm":"first_snow","score":57,"rules":` + starting + "}",
    `{"storm":"turncoat","score":73,"rules":` + linked + "}",
  ]
  store(tab, :bests, `{"bests":[` + entries.join(",") + "]}")
}

test "older bests become the first tries, and two tabs add to the same notebook" {
  set_time_limit(2m)
  first = open_page()
  store_old_bests(first)
  first.reload()
  expect try_numbers(first) == [2, 1]
  expect [1, 2].map(number => try_scores(first, number)) == ["57 – – –", "– 73 63 –"]

  // Both nights are under way at once, and the first takes the best from try 1.
  second = open_page()
  first.type("Manner 2: feeling", "cozy or warmer")
  first.click("Run the blizzard")
  second.click("Remove manner 2")
  second.click("Run the blizzard")
  for either in [first, second] { either.click("Skip to dawn") }
  for either in [first, second] {
    expect try_numbers(either) == [4, 3, 2, 1]
    expect [1, 3, 4].map(number => try_scores(either, number))
      == ["57 – – –", "75 – – –", "52 – – –"]
  }
}

test "a notebook that can't be read starts again from the bests, and costs nothing else" {
  set_time_limit(2m)
  tab = open_page()
  tab.click("Remove manner 2")
  store_old_bests(tab)
  before = stored(tab, :bests)
  empty = `{"number":7,"rules":[],"scores":[null,null,null,null],"is_pinned":false}`
  twice = `{"next_number":9,"tries":[` + "{empty},{empty.replace("7", "8")}]}"
  for unreadable in ["krill", twice] {
    store(tab, :notebook, unreadable)
    expect try_numbers(tab) == [2, 1]
    tab.reload()
    expect [1, 2].map(number => try_scores(tab, number)) == ["57 – – –", "– 73 63 –"]
    expect stored(tab, :bests) == before
    expect written(tab) == [starter[0]]
  }
}

// What an earlier page saved, once it had taken #named/YQpi/0/turncoat to dawn and pinned the try.
const earlier_bests = `{"bests":[{"storm":"turncoat","score":6,"rules":[]}]}`

const earlier_notebook = `{"tries":[{"number":1,"rules":[],"scores":[null,6,null,null],`
  + `"is_pinned":true,"name":"a\nb"}],"next_number":2}`

test "a name that was saved with a line break is shown and shared with a space" {
  set_time_limit(2m)
  tab = blank_tab()
  store(tab, :bests, earlier_bests)
  store(tab, :notebook, earlier_notebook)
  tab.visit("/")
  expect tab.attribute("Pin try 1", "aria-pressed") == "true" and try_scores(tab, 1) == "– 6 – –"
  expect shown_name(tab, 1) == "a b"
  tab.click(score_button(1, "Turncoat"))
  expect share(tab) == "/#named/YSBi/0/turncoat"
}

test "whatever breaks an earlier tab saves in a name, it's shown and shared with one space for each" {
  set_time_limit(2m)
  tab = open_page()
  store(tab, :bests, earlier_bests)
  store(tab, :notebook, earlier_notebook)
  tab.click(score_button(1, "Turncoat"))
  tab.click("Pause")

  // A carriage return and a line feed count as one character, so each of these has up to 24.
  for line_break in ["\n", "\r", "\r\n"] {
    for count in [1, 22] {
      (saved_as, shown) = ("a{line_break.repeat(count)}b", "a{" ".repeat(count)}b")
      store(tab, :notebook, earlier_notebook.replace(`"a\nb"`, json.encode(saved_as)))
      tab.click("Rename try 1")
      expect tab.value(css("dialog input")) == shown
      tab.click("Cancel")
      expect link.decode(share(tab).cut('#').1 else "")
        == Link { storm: :turncoat, rules: [], name: shown }
    }
  }
}

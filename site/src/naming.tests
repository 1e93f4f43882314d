import test_tabs { css }
import ./helpers {
  Save, name_try, open_page, run_to_dawn, shown_name, store, text, try_all_four, try_numbers,
  try_scores,
}

with test_tabs

test "a name shows with its try's number, after a reload and in every tab" {
  set_time_limit(2m)
  (tab, other) = (open_page(), open_page())
  try_all_four(tab)
  expect shown_name(tab, 1) is none
  name_try(tab, 1, "  Slow shuffle ")
  expect shown_name(tab, 1) == "Slow shuffle"
  tab.reload()
  for either in [tab, other, open_page()] {
    expect try_numbers(either) == [1] and shown_name(either, 1) == "Slow shuffle"
    expect either.attribute("Pin try 1", "aria-pressed") == "false"
    expect try_scores(either, 1) == "57 21 23 18 18"
  }
}

test "on a phone, 24 characters are kept and show whole, and 25 are refused with a reason" {
  set_time_limit(2m)
  tab = open_page()
  tab.resize(360, 740)
  try_all_four(tab)
  for longest in ["abcdefghijklmnopqrstuvwx", "W".repeat(24), "🐧".repeat(24)] {
    name_try(tab, 1, longest)
    expect shown_name(tab, 1) == longest
    expect not tab.overflows_horizontally(css("html, .tries, .given-name"))
    name_try(tab, 1, "{longest}y")
    expect text(tab, "dialog [role=alert]")
      == "A name can have up to 24 characters, and that one has 25."
    box = tab.bounding_box(css("dialog"))
    expect 0.0 <= box.x and box.x + box.width <= 360.0
    tab.click("Cancel")
    expect shown_name(tab, 1) == longest
  }
}

test "a keyboard can give a name, change it, think better of it and clear it" {
  set_time_limit(2m)
  tab = open_page()
  run_to_dawn(tab)
  field = "What should try 1 be called?"
  tab.press_in("Pin try 1", "tab")
  steps: List<(Text, Text, Text, Text?)> = [
    ("", "First", "enter", "First"),
    ("First", "<b>Zoë</b> &amp;", "enter", "<b>Zoë</b> &amp;"),
    ("<b>Zoë</b> &amp;", "Never mind", "escape", "<b>Zoë</b> &amp;"),
    ("<b>Zoë</b> &amp;", "  ", "enter", none),
  ]
  for (before, typed, last_key, after) in steps {
    tab.press("enter")
    expect tab.is_focused(field) and tab.value(field) == before
    tab.type(field, typed)
    tab.press(last_key)
    expect shown_name(tab, 1) == after
    expect tab.is_focused(if after is none { "Name try 1" } else { "Rename try 1" })
  }
}

test "spaces inside a name take up their room" {
  set_time_limit(2m)
  tab = open_page()
  run_to_dawn(tab)
  name_try(tab, 1, "a b")
  narrow = tab.bounding_box(css(".given-name bdi")).width
  name_try(tab, 1, "a   b")
  expect tab.bounding_box(css(".given-name bdi")).width > narrow
}

test "two tabs can name tries at the same time, and give them the same name" {
  set_time_limit(2m)
  tabs = [open_page(), open_page()]
  run_to_dawn(tabs[0])
  tabs[0].click("Remove manner 2")
  run_to_dawn(tabs[0])
  for at, either in tabs {
    either.click("Name try {at + 1}")
    either.type(css("dialog input"), "Twin")
  }

  for either in tabs { either.click("Save") }
  for either in tabs {
    expect [1, 2].all(number => shown_name(either, number) == "Twin")
    expect [1, 2].map(number => try_scores(either, number)) == ["57 – – –", "52 – – –"]
  }
}

test "a name doesn't land on other manners that have taken its try's number meanwhile" {
  set_time_limit(2m)
  tab = open_page()
  run_to_dawn(tab)
  tab.click("Name try 1")
  tab.type(css("dialog input"), "Mine")
  other = `{"number":1,"rules":[],"scores":[null,null,null,null],"is_pinned":false}`
  store(tab, :bests, none, is_heard: false)
  store(tab, :notebook, `{"next_number":2,"tries":[` + other + "]}", is_heard: false)
  tab.click("Save")
  expect text(tab, "dialog [role=alert]") == "Try 1 is no longer in the notebook."
  tab.click("Cancel")
  expect try_numbers(tab) == [1] and shown_name(tab, 1) is none
}

import test_tabs
import ./helpers {
  choose_storm, damaged, long_link, name_try, open_page, run_to_dawn, share, shown_name,
  starter_in_a_link, store, stored, text, try_all_four, try_numbers, try_scores,
  write_three_for_turncoat, written,
}

with test_tabs

// The long link's manners, named "Ring".
const ring_link = long_link.replace("#", "#named/UmluZw/")

test "a reload or another link forgets a waiting name" {
  set_time_limit(2m)
  (between, name) = each(("reload", none), ("plain", none), ("other", none), ("named", some("a")))
  tab = open_page()
  write_three_for_turncoat(tab)
  tab.visit(ring_link)
  match between {
    "reload" => tab.reload()
    "plain" => tab.visit(long_link)
    "named" => tab.visit(long_link.replace("#", "#named/YQ/"))
    else => {
      tab.visit("/#named/YQ/0/turncoat")
      tab.click("Undo")
    }
  }

  run_to_dawn(tab)
  expect written(tab).size == 3 and try_numbers(tab) == [1] and shown_name(tab, 1) == name
}

test "a name waits through other nights and a damaged link, and is given just once" {
  set_time_limit(3m)
  tab = open_page(ring_link)
  tab.click("Remove manner 3")
  run_to_dawn(tab)
  tab.visit(ring_link.cut_last('/').0)
  expect tab.is_visible(damaged)
  tab.click("Add a manner")
  tab.type("Manner 3: action", "push toward warmth")
  expect share(tab) == long_link
  try_all_four(tab)
  expect [1, 2, 3].map(number => shown_name(tab, number)) == [none, none, "Ring"]
  name_try(tab, 3, "")
  run_to_dawn(tab)
  expect shown_name(tab, 3) is none
}

test "a name waits for a dawn in the tab that opened its link" {
  set_time_limit(2m)
  tabs = [open_page("/#named/UmluZw/0/turncoat"), open_page("/#0/carousel")]
  run_to_dawn(tabs[1])
  for either in tabs {
    expect try_scores(either, 1) == "– – 7 –" and shown_name(either, 1) is none
  }

  run_to_dawn(tabs[0])
  for either in tabs {
    expect try_scores(either, 1) == "– 6 7 –" and shown_name(either, 1) == "Ring"
  }
}

test "a link doesn't name a try before dawn, or replace a name that another tab gave unheard" {
  set_time_limit(2m)
  tab = open_page(long_link)
  run_to_dawn(tab)
  before = stored(tab, :notebook) else panic("a night was saved")
  tab.visit(ring_link)
  tab.click("Run the blizzard")
  expect stored(tab, :notebook) == before
  store(tab, :notebook, before.replace(`"name":""`, `"name":"Mine"`), is_heard: false)
  tab.click("Skip to dawn")
  expect shown_name(tab, 1) == "Mine"
}

test "a night that's run to mend a lost best doesn't give a waiting name" {
  set_time_limit(2m)
  tab = open_page()
  run_to_dawn(tab)
  tab.visit("/#named/UmluZw/2/turncoat/{starter_in_a_link}")
  store(tab, :bests, none, is_heard: false)
  tab.hide()
  tab.show()
  expect stored(tab, :bests) is not none
  choose_storm(tab, "First Snow")
  expect text(tab, ".best b") == "57" and shown_name(tab, 1) is none
  choose_storm(tab, "Turncoat")
  run_to_dawn(tab)
  expect try_scores(tab, 1) == "57 21 – –" and shown_name(tab, 1) == "Ring"
}

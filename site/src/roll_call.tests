import test_tabs { css }
import ./helpers { open_page, run_to_dawn, text }
import ./manners

test "every bird has a bar, and picking one changes the story but not the score" with test_tabs {
  set_time_limit(2m)
  (tab, night) = (open_page(), Night(:first_snow, manners.starter))
  comforts = List.filled_by(300, bird => night.comfort(bird)).sorted()
  run_to_dawn(tab)
  expect tab.count(css(".roll-call rect")) == 300
  expect text(tab, ".spread")
    .starts_with("Comfort runs from 57 to {comforts[299]}, and averages 86.")
  for at in [0, 150, 299] {
    expect tab.attribute(css(".roll-call rect[x='{at}']"), "height") == "{comforts[at] + 2}"
  }

  tab.type("Bird to follow", "300")
  expect tab.texts(css("#story dd"))[0] == "{comforts[299]}"
  expect tab.is_visible("One of the colony") and text(tab, ".score b") == "57"
  tab.point_at(css(".roll-call svg"), 100.5, 50.0)
  tab.pointer_down()
  tab.pointer_up()
  expect tab.value("Bird to follow") == "101"
  tab.click("Read the story")
  expect text(tab, ".ends b") == "{names.full(night.coldest)}, comfort 57"
}

test "in a tie, the verdict, the story and the first bar are all the same bird's" with test_tabs {
  set_time_limit(2m)
  (tab, name) = (open_page("/#white_howl/freezing-sheltered-walk_upwind"), names.full(276))
  run_to_dawn(tab)
  expect tab.value("Bird to follow") == "1" and text(tab, ".ends b") == "{name}, comfort 0"
  expect text(tab, "#story h2") == "The long night of {name}"
  expect text(tab, ".reason").starts_with("That's the comfort of {name},")
}

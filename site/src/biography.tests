import test_tabs { css }
import ./helpers { choose_storm, long_link, night_of, open_page, run_to_dawn, text }
import ./manners

with test_tabs

test "with no manners, the story is of a bird who never gets in" {
  set_time_limit(2m)
  tab = open_page()
  for _ in 0..2 { tab.click("Remove manner 1") }
  tab.click("Run the blizzard")
  expect text(tab, "#story") == ""
  tab.click("Skip to dawn")
  expect text(tab, "#story h2") == "The long night of Hugo Sleet"
  expect text(tab, "#story dd") == "0 | 0 min | 12 h | 0 times"
  expect text(tab, "#story li p").contains("It never comes.")
  choose_storm(tab, "Carousel")
  expect text(tab, "#story") == ""
}

test "the chart and the chapters are the coldest bird's, and a chapter plays its moment" {
  set_time_limit(2m)
  (tab, night) = (open_page(), Night(:first_snow, manners.starter))
  life = night.frames.map(frame => frame.entries[night.coldest])
  run_to_dawn(tab)
  tab.click("Read the story")
  expect tab.is_focused(css("#story"))
  expect text(tab, "#story h2") == "The long night of {names.full(night.coldest)}"
  expect tab.count(css("rect.inside")) == life.count(entry => entry.felt.is_inside())
  for turn in [0, 60, 179] {
    expected = 2 + life[turn].warmth * 98 / 10_000
    expect tab.attribute(css("rect.warmth[x='{turn}']"), "height") == "{expected}"
  }

  chapters = story.chapters(names.first(night.coldest), life, true)
  expect tab.texts(css("#story li p")) == chapters.map(chapter => chapter.text)
  tab.click(css("#story li:nth-of-type(4) button"))
  expect text(tab, ".clock") == storms.clock(chapters[3].turn)
  expect tab.is_visible("Pause") and tab.is_visible("The coldest bird")
}

test "the figures count the right turns" {
  set_time_limit(2m)
  address = "turncoat/chilled-anywhere-push_in/cozy-anywhere-make_room"
  (tab, night) = (open_page("/#{address}"), night_of(address))
  run_to_dawn(tab)
  var inside = 0, freezing = 0, welcomes = 0
  for turn, frame in night.frames {
    entry = frame.entries[night.coldest]
    if not entry.felt.touch.has(none) { inside += 1 }
    if entry.warmth < 3000 or (turn == 0 and entry.felt.warmth < 3000) { freezing += 1 }
    if entry.move is :squeezed_past(_) { welcomes += 1 }
  }

  expect tab.texts(css("#story dd"))
    == ["58", story.duration(inside), story.duration(freezing), "{welcomes} times"]
}

test "a bird that gets inside in the last turn isn't said to have never got in" {
  set_time_limit(2m)
  tab = open_page("/#white_howl/chilled-on_edge-walk_upwind")
  run_to_dawn(tab)
  expect text(tab, "#story li p").contains("waits for a turn inside. It only comes with the dawn.")
}

test "the night's comfort is told apart from a moment's, and the hint says which birds to look at" {
  set_time_limit(2m)
  tab = open_page("/#turncoat/freezing-on_edge-walk_downwind/cozy-inside-make_room")
  run_to_dawn(tab)
  expect text(tab, "#story dl > :first-child > *") == "Average comfort | 32"
  expect text(tab, "#story li > *")
    .contains("04:28 | This is the worst of it. Ingrid is freezing, and comfort is down to 0. |")
  expect text(tab, ".field-note")
    == "Few birds were let in. Look at the color of the birds just inside the edge. "
      + "Would those birds make room?"
}

test "a bird that's freezing only at dusk, or only at dawn, was freezing for one turn" {
  set_time_limit(2m)
  tab = open_page("/#1/turncoat/anything-in_wind-circle")
  run_to_dawn(tab)
  expect text(tab, ".score b") == "14"
  for (place, name, time) in [(107, "Ingrid Pebble", "18:00"), (163, "Ingrid Waddles", "06:00")] {
    tab.type("Bird to follow", "{place}")
    expect text(tab, "#story h2") == "The long night of {name}"
    expect text(tab, "#story li > *")
      .contains("{time} | This is the worst of it. Ingrid is freezing")
    expect text(tab, "#story dl > :nth-child(3) > *") == "Freezing | 4 min"
  }
}

test "the starting manners leave Una Waddles freezing for 1 h 16 min" {
  set_time_limit(2m)
  tab = open_page()
  run_to_dawn(tab)
  expect text(tab, "#story h2, #story dl > :nth-child(3) > *")
    == "The long night of Una Waddles | Freezing | 1 h 16 min"
}

test "the coldest bird and the warmest each have their own figures" {
  set_time_limit(2m)
  tab = open_page(long_link)
  run_to_dawn(tab)
  expect text(tab, "#story dt") == "Average comfort | Inside | Freezing | Given room"
  expect text(tab, "#story h2, #story dd")
    == "The long night of Tobin Floe | 73 | 8 h 20 min | 1 h 20 min | 54 times"
  tab.type("Bird to follow", "300")
  expect text(tab, "#story h2, #story dd")
    == "The long night of Dot Floe | 98 | 10 h 28 min | 0 min | 46 times"
}

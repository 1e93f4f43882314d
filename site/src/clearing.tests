import test_tabs { BrowserTab, css, wait }
import ./helpers { open_page }

with test_tabs

fn band(y: F64, height: F64) -> Rect { Rect { x: 0.0, y, width: 300.0, height } }

test "a notice takes the highest gap that it fits" {
  notice = band(500.0, 50.0)
  expect clear_top(notice, [], 700.0) == 12.0
  expect clear_top(notice, [band(150.0, 40.0), band(0.0, 100.0)], 700.0) == 202.0
  expect clear_top(notice, [band(170.0, 40.0), band(0.0, 100.0)], 700.0) == 112.0
  expect clear_top(notice, [Rect { ..band(0.0, 100.0), x: 300.0 }], 700.0) == 12.0
  expect clear_top(notice, [band(0.0, 660.0)], 700.0) == 12.0
}

fn expect_clear(tab: BrowserTab, window_height: Int) {
  controls: List<Text> = [
    css("h1"),
    "Field guide",
    "Share these manners",
    "Play",
    "Skip to dawn",
    "Run the blizzard",
    "Try all four storms",
  ]
  shown = tab.bounding_boxes(css(".toast, #notices"))
  for notice in shown {
    expect 0.0 <= notice.y and notice.y + notice.height <= F64(window_height)
    expect shown.count(other => other.overlaps(notice)) == 1
    for control in controls { expect not notice.overlaps(tab.bounding_box(control)) }
  }
}

test "notices stay in the window and off the main buttons, wherever the page is scrolled" {
  set_time_limit(2m)
  (width, height) = each((360, 740), (1280, 500))
  tab = open_page()
  tab.resize(width, height)
  tab.set_storage_full(true)
  tab.click("Remove manner 1")
  tab.press_in("Share these manners", "enter")
  expect tab.count(css(".toast")) == 1 and tab.count(css("#notices")) == 1
  for _ in 0..12 {
    wait(300ms)
    expect_clear(tab, height)
    tab.scroll_by(css("main"), 0.0, 60.0)
  }
}

test "a link can be shared again the moment that it opens" {
  set_time_limit(2m)
  tab = open_page("/#1/carousel/cozy-inside-circle")
  expect_clear(tab, 800)
  tab.click("Share these manners")
  expect tab.count(css(".toast")) == 2
}

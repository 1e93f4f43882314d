import test_tabs { open_tab, role, wait }

test "at dusk the heat map is blue on the windward edge, and orange in the middle" with test_tabs {
  tab = open_tab("/")
  map = role(:img, "Heat map of the colony")
  wait(100ms)
  box = tab.bounding_box(map)
  middle = tab.color_at(map, box.width / 2.0, box.height * 0.507)
  front = tab.color_at(map, box.width / 2.0 - box.height * 0.365, box.height * 0.507)
  expect middle.r > 200 and middle.b < 150
  expect front.b > 200 and front.r < 150
}

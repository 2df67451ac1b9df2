// Presses that overlap, and just where one lands. shifting.tests and pruning/ try the usual ones.
import test_tabs
import test_tabs { css }
import ./helpers {
  Device, click_at, drawn, fan_foot, hover_at, laptop, open_page, pixels_of, place_of, saved_reef,
  text_of, touch_at,
}
import ./space { Spot }

with test_tabs

const lone_stone = Spot { x: 1958, y: 1370 }

test "a finger's drag goes on through a click on coral, which only marks" {
  set_time_limit(120s)
  tab = open_page(tool: "Prune")
  touch_at(tab, lone_stone)
  click_at(tab, each(drawn(703, 882), fan_foot))
  expect text_of(tab, ".polyps") == "601 polyps" and tab.has_text(css(".hint"), "Tap there again")
  tab.finger_move(css(".scene"), pixels_of(tab, 1800), pixels_of(tab, lone_stone.y))
  expect (place_of(tab, 5) - 1800).abs() <= 3
}

test "a finger that takes a stone spoils the mouse's press, and drags on once that's let go" {
  set_time_limit(120s)
  tab = open_page(tool: "Prune")
  hover_at(tab, drawn(703, 882))
  tab.pointer_down()
  touch_at(tab, lone_stone)
  expect tab.has_text(css(".hint"), "has 15 polyps")
  tab.pointer_up()
  tab.finger_move(css(".scene"), pixels_of(tab, 1800), pixels_of(tab, lone_stone.y))
  expect text_of(tab, ".polyps") == "601 polyps" and (place_of(tab, 5) - 1800).abs() <= 3
}

test "a second finger on another stone takes over the drag" {
  set_time_limit(120s)
  (tab, y) = (open_page(), 1400)
  touch_at(tab, lone_stone)
  tab.finger_down(css(".scene"), pixels_of(tab, 903), pixels_of(tab, y), finger: 2)
  tab.finger_move(css(".scene"), pixels_of(tab, 1800), pixels_of(tab, y))
  tab.finger_up()
  tab.finger_move(css(".scene"), pixels_of(tab, 1150), pixels_of(tab, y), finger: 2)
  expect place_of(tab, 5) == 1958 and (place_of(tab, 2) - 1150).abs() <= 3
}

// pointing.stet's two sums disagree at these pixels, each of which is halfway between two
// millimeters.
test "a larva's place is rounded by the water's sum, and a stone's by the scene's" {
  set_time_limit(120s)
  tab = open_page(window: (1152, 860))
  Device.mouse.press_at(tab, 612.0, 250.0)
  tab.pointer_up()
  expect saved_reef(tab).coral.polyps.last()?.spot.x == 1487
  tab.resize(laptop.0, laptop.1)
  Device.mouse.press_at(tab, 1105.0, 720.0)
  Device.mouse.slide_to(tab, 574.0, 720.0)
  expect place_of(tab, 6) == 1155
}

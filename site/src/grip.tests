import test_tabs
import test_tabs { BrowserTab, css, wait }
import ./helpers {
  click_at, color_at, hover_at, is_gray, is_water, open_paused, pixels_of, text_of,
}
import ./opening
import ./space { Spot }

with test_tabs

// Stone 1 is under the fan, stone 4 stands on stone 3, and stone 5 lies alone.
fn start_of(stone: Int) -> Spot { opening.bare_sea(3).reef.seabed.stones[stone - 1].center }

fn place_of(tab: BrowserTab, stone: Int) -> Int {
  tab.attribute("Stone {stone}", "aria-valuenow")?.to_int() else panic("a stone has no place")
}

// Takes a stone by a point above its center, and drags it without letting go.
fn pull(tab: BrowserTab, stone: Int, to: Across) {
  start = start_of(stone)
  hover_at(tab, Spot { ..start, y: start.y - 20 })
  tab.pointer_down()
  hover_at(tab, Spot { x: to, y: 900 })
  wait(450ms)
}

test "a dragged stone is drawn where it's put, and stays there once it's let go" {
  set_time_limit(120s)
  tab = open_paused()
  (from, to) = (Spot { ..start_of(5), y: start_of(5).y - 50 }, Spot { x: 1150, y: 1350 })
  expect is_gray(color_at(tab, from)) and is_water(color_at(tab, to))
  pull(tab, 5, 1150)
  tab.pointer_up()
  hover_at(tab, Spot { x: 1120, y: 1380 })
  expect (place_of(tab, 5) - 1150).abs() <= 3
  expect is_water(color_at(tab, from)) and is_gray(color_at(tab, to))
  expect tab.is_visible("7 larvae to settle")
}

test "a stone won't go onto coral, and says why until it's let go" {
  set_time_limit(120s)
  tab = open_paused()
  pull(tab, 5, 2380)
  expect text_of(tab, ".hint") == "That would crush the coral."
    and place_of(tab, 5) == start_of(5).x
  tab.pointer_up()
  expect text_of(tab, ".hint") != "That would crush the coral."
}

test "stones that coral depends on stay where they are" {
  set_time_limit(120s)
  tab = open_paused()
  pull(tab, 1, 1200)
  expect text_of(tab, ".hint") == "Coral has taken hold on that stone, so it stays."
  tab.pointer_up()
  click_at(tab, Spot { x: 1500, y: 600 })
  pull(tab, 3, 1150)
  expect text_of(tab, ".hint") == "That would bring down a stone that coral lives on."
  expect place_of(tab, 1) == start_of(1).x and place_of(tab, 3) == start_of(3).x
}

test "a touch that's interrupted leaves the stone where it had got to" {
  set_time_limit(120s)
  tab = open_paused()
  start = start_of(5)
  tab.finger_down(css(".scene"), pixels_of(tab, start.x), pixels_of(tab, start.y - 20))
  tab.finger_move(css(".scene"), pixels_of(tab, 1150), pixels_of(tab, 1000))
  tab.cancel_touch()
  hover_at(tab, Spot { x: 1100, y: 1380 })
  expect (place_of(tab, 5) - 1150).abs() <= 3
}

test "the arrow keys take a stone over its neighbors and past coral" {
  set_time_limit(120s)
  tab = open_paused()
  tab.press_in("Stone 5", "left")
  expect place_of(tab, 5) == start_of(5).x - 40
  for _ in 0..12 { tab.press("right") }

  expect place_of(tab, 5) > 2480
}

test "a stone that's taken by its edge moves as far as the pointer does" {
  set_time_limit(120s)
  tab = open_paused()
  start = start_of(5)
  hover_at(tab, Spot { x: start.x + 100, y: start.y - 20 })
  tab.pointer_down()
  hover_at(tab, Spot { x: start.x + 40, y: start.y - 20 })
  expect (place_of(tab, 5) - (start.x - 60)).abs() <= 3
}

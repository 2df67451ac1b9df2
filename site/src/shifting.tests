import math { tau }
import random
import test_tabs
import test_tabs { BrowserTab, css, wait }
import ./helpers {
  Device, click_at, color_at, hint_of, hover_at, hover_beside, is_gray, is_red, is_water, laptop,
  open_page, pixels_of, place_of, stone_stays, text_of, touch_at,
}
import ./opening
import ./space { Spot, Vector }

with test_tabs

// Stone 1 is under the fan, stone 4 stands on stone 3, and stone 5 lies alone.
fn start_of(stone: Int) -> Spot { opening.bare_sea(3).reef.seabed.stones[stone - 1].center }

// Takes a stone by a point above its center, and drags it without letting go.
fn pull(tab: BrowserTab, stone: Int, to: Across) {
  start = start_of(stone)
  hover_at(tab, Spot { ..start, y: start.y - 20 })
  tab.pointer_down()
  hover_at(tab, Spot { x: to, y: 900 })
  wait(450ms)
}

test "a dragged stone is drawn where it's put, and stays there once it's let go" {
  set_time_limit(120s)
  tab = open_page()
  (from, to) = (Spot { ..start_of(5), y: start_of(5).y - 50 }, Spot { x: 1150, y: 1350 })
  expect is_gray(color_at(tab, from)) and is_water(color_at(tab, to))
  pull(tab, 5, 1150)
  tab.pointer_up()
  hover_at(tab, Spot { x: 1120, y: 1380 })
  expect (place_of(tab, 5) - 1150).abs() <= 3
  expect is_water(color_at(tab, from)) and is_gray(color_at(tab, to))
  expect tab.is_visible("7 larvae to settle")
}

test "a stone won't go onto coral, and says why until it's let go" {
  set_time_limit(120s)
  tab = open_page()
  pull(tab, 5, 2380)
  expect hint_of(tab) == "That would crush the coral." and place_of(tab, 5) == start_of(5).x
  tab.pointer_up()
  expect hint_of(tab) != "That would crush the coral."
}

// Returns how many of 60 places on the edge of stone 5 would be pale red, if it lay at x = 2380.
fn reds_on_outline(tab: BrowserTab) -> Int {
  wanted = opening.bare_sea(3).reef.seabed.with_stone_at(4, 2380).stones[4]
  edge = List.filled_by(60, i => {
    way = Vector.at_angle(F64(i) * tau / 60.0) * F64(wanted.radius)
    color_at(tab, (wanted.center.vector() + Vector { ..way, x: way.x * 1.5 }).spot())
  })

  edge.count(color => is_red(color) and color.b > color.g - 20)
}

test "a dashed outline shows where a refused stone would have gone, until it's let go" {
  set_time_limit(120s)
  tab = open_page(window: laptop)
  pull(tab, 5, 2380)
  expect place_of(tab, 5) == 1958 and 15 <= reds_on_outline(tab) <= 45
  tab.pointer_up()
  wait(450ms)
  expect reds_on_outline(tab) == 0
}

test "stones that coral depends on stay where they are" {
  set_time_limit(120s)
  tab = open_page()
  pull(tab, 1, 1200)
  expect hint_of(tab) == stone_stays
  tab.pointer_up()
  click_at(tab, Spot { x: 1500, y: 600 })
  pull(tab, 3, 1150)
  expect hint_of(tab) == "That would bring down a stone that coral lives on."
  expect place_of(tab, 1) == start_of(1).x and place_of(tab, 3) == start_of(3).x
}

test "a touch that's interrupted leaves the stone where it had got to" {
  set_time_limit(120s)
  tab = open_page()
  start = start_of(5)
  touch_at(tab, Spot { ..start, y: start.y - 20 })
  tab.finger_move(css(".scene"), pixels_of(tab, 1150), pixels_of(tab, 1000))
  tab.cancel_touch()
  hover_at(tab, Spot { x: 1100, y: 1380 })
  expect (place_of(tab, 5) - 1150).abs() <= 3
}

test "the arrow keys take a stone over its neighbors and past coral" {
  set_time_limit(120s)
  tab = open_page()
  tab.press_in("Stone 5", "left")
  expect place_of(tab, 5) == start_of(5).x - 40
  for _ in 0..12 { tab.press("right") }

  expect place_of(tab, 5) > 2480
}

test "a stone that's taken by its edge moves as far as the pointer does" {
  set_time_limit(120s)
  tab = open_page()
  start = start_of(5)
  hover_at(tab, Spot { x: start.x + 100, y: start.y - 20 })
  tab.pointer_down()
  hover_at(tab, Spot { x: start.x + 40, y: start.y - 20 })
  expect (place_of(tab, 5) - (start.x - 60)).abs() <= 3
}

const brings_down = "That would bring down a stone that coral lives on."

// Where each stone's handle is in the window, which shows its height as well as its place.
fn corners(tab: BrowserTab) -> List<(F64, F64)> {
  List.filled_by(6, i => {
    box = tab.bounding_box("Stone {i + 1}")
    (box.x, box.y)
  })
}

// Returns where the pointer is as it takes hold of a stone, after a tug that makes that a drag, and
// after each of 40 even steps from where it took hold.
fn slow_path(stone: Int, to: Across) -> List<Spot> {
  start = start_of(stone)
  steps = [0, 5] + List.filled_by(40, i => i + 1)
  steps.map(step => Spot { x: start.x + (to - start.x) * step / 40, y: start.y - 20 })
}

fn pull_slowly(tab: BrowserTab, stone: Int, to: Across, after_each_step: fn()) {
  path = slow_path(stone, to)
  hover_at(tab, path[0])
  tab.pointer_down()
  for spot in path[1..] {
    hover_at(tab, spot)
    after_each_step()
  }

  tab.pointer_up()
}

test "a stone can't be dragged slowly from under one that a larva has settled on" {
  set_time_limit(120s)
  tab = open_page()
  click_at(tab, Spot { x: 1500, y: 600 })
  before = corners(tab)
  pull_slowly(tab, 3, 1654, () => {
    expect corners(tab) == before and hint_of(tab) == brings_down
  })
}

test "a stone can't be dragged slowly from under one that a grown fan lives on" {
  set_time_limit(120s)
  tab = open_page()
  click_at(tab, Spot { x: 1500, y: 600 })
  tab.click("+10 years")
  wait(4s)
  expect text_of(tab, ".year") == "Year 35"
  before = corners(tab)
  pull_slowly(tab, 3, 1334, () => {
    expect corners(tab) == before and hint_of(tab) == brings_down
  })
}

test "a finger can't slide a stone from under one that coral lives on" {
  set_time_limit(120s)
  tab = open_page()
  click_at(tab, Spot { x: 1500, y: 600 })
  (before, path) = (corners(tab), slow_path(3, 1654))
  touch_at(tab, path[0])
  for spot in path[1..] {
    tab.finger_move(css(".scene"), pixels_of(tab, spot.x), pixels_of(tab, spot.y))
    expect corners(tab) == before
  }

  expect hint_of(tab) == brings_down
}

test "an arrow key can't take a stone from under one that coral lives on" {
  set_time_limit(120s)
  tab = open_page()
  click_at(tab, Spot { x: 1500, y: 600 })
  before = corners(tab)
  for key in ["right", "left"] {
    tab.press_in("Stone 3", key)
    expect corners(tab) == before and hint_of(tab) == brings_down
  }
}

test "with no coral on a pile, its lower stone can be dragged out, and the upper one comes down" {
  set_time_limit(120s)
  tab = open_page()
  pull_slowly(tab, 3, 1150, () => {})
  expect (place_of(tab, 3) - 1150).abs() <= 3 and place_of(tab, 4) == 1501
  expect corners(tab)[3].1 > corners(tab)[2].1
}

test "coral on a pile doesn't stop a stone that lies apart from it" {
  set_time_limit(120s)
  tab = open_page()
  click_at(tab, Spot { x: 1500, y: 600 })
  before = corners(tab)
  pull_slowly(tab, 5, 1800, () => {})
  expect (place_of(tab, 5) - 1800).abs() <= 3
  expect corners(tab)[..4] == before[..4] and corners(tab)[5] == before[5]
}

test "a stone can be taken off the top of one that coral lives on" {
  set_time_limit(120s)
  tab = open_page()
  click_at(tab, Spot { x: 1370, y: 600 })
  expect tab.is_visible("6 larvae to settle")
  before = corners(tab)
  pull_slowly(tab, 4, 1800, () => {})
  expect (place_of(tab, 4) - 1740).abs() <= 10 and corners(tab)[3].1 > before[3].1
  expect place_of(tab, 3) == 1494 and corners(tab)[2] == before[2]
}

test "a stone that's dragged past a larva on its neighbor's shoulder isn't caught there" {
  set_time_limit(120s)
  tab = open_page()
  click_at(tab, Spot { x: 2090, y: 600 })
  expect tab.is_visible("6 larvae to settle")
  pull_slowly(tab, 6, 1150, () => {})
  expect (place_of(tab, 6) - 1150).abs() <= 3
}

test "a drag withdraws Undo once the stone really moves, and putting it back doesn't restore it" {
  set_time_limit(120s)
  tab = open_page()
  device = each(Device.all)
  click_at(tab, Spot { x: 1150, y: 600 })
  start = start_of(5)
  (x, y) = (pixels_of(tab, start.x), pixels_of(tab, start.y - 20))
  device.press_at(tab, x, y)

  // The first pull is straight up, which leaves the stone where it is.
  for (to, has_moved, is_offered) in [
    (x, false, true),
    (x - 50.0, true, false),
    (x, false, false),
  ] {
    device.slide_to(tab, to, y - 60.0)
    expect (place_of(tab, 5) != start.x) == has_moved and tab.is_visible("Undo") == is_offered
  }
}

test "a press that slips leaves a pile as it was, and Undo on offer" {
  set_time_limit(120s)
  (tab, lower) = (open_page(window: laptop), start_of(3))
  expect lower == Spot { x: 1494, y: 1433 } and start_of(4) == Spot { x: 1501, y: 1276 }
  click_at(tab, Spot { x: 1150, y: 600 })
  before = corners(tab)
  for (stone, east, down) in [(3, 0.0, 1.0), (5, 5.0, 0.0)] {
    hover_at(tab, start_of(stone))
    tab.pointer_down()
    hover_beside(tab, start_of(stone), east, down)
    tab.pointer_up()
    expect corners(tab) == before and place_of(tab, 5) == 1958 and tab.is_visible("Undo")
  }

  (x, y) = (pixels_of(tab, lower.x), pixels_of(tab, lower.y))
  tab.finger_down(css(".scene"), x, y)
  tab.finger_move(css(".scene"), x, y - 60.0)
  tab.finger_up()
  expect corners(tab) == before and tab.is_visible("Undo")
}

test "once a press has become a drag, the stone follows the pointer all the way back" {
  set_time_limit(120s)
  (tab, end) = (open_page(window: laptop), Spot { ..start_of(5), x: 1900 })
  click_at(tab, Spot { x: 1150, y: 600 })
  hover_at(tab, start_of(5))
  tab.pointer_down()
  hover_at(tab, end)
  tab.pointer_up()
  expect place_of(tab, 5) == 1900 and not tab.is_visible("Undo")
  tab.pointer_down()
  for (east, place) in [(20.0, 1939), (3.0, 1906), (0.0, 1900)] {
    hover_beside(tab, end, east, 0.0)
    expect place_of(tab, 5) == place
  }
}

test "no press moves a stone or withdraws Undo until it has gone more than 5 pixels sideways" {
  set_time_limit(300s)
  (device, width) = each((Device.mouse, 1440), (Device.finger, 920))
  tab = open_page(window: (width, 860))
  click_at(tab, Spot { x: 1150, y: 600 })
  before = tab.bounding_boxes(css(".stone"))
  var rng = random.new(width)
  for tool in ["Prune", "Sea fan"] {
    tab.click(tool)
    for box in before {
      (x, y) = (box.x + box.width * (0.2 + 0.6 * rng.float()), box.y + box.height / 2.0)
      device.press_at(tab, x, y)
      for east in [rng.between(-4, 4), 5, -5] {
        device.slide_to(tab, x + F64(east), y + F64(rng.between(-200, 20)))
      }

      device.let_go(tab)
      expect tab.bounding_boxes(css(".stone")) == before and tab.is_visible("Undo")
    }
  }

  for east in [6.0, -6.0] {
    was = tab.bounding_box("Stone 5")
    (x, y) = (was.x + was.width / 2.0, was.y + was.height / 2.0)
    device.press_at(tab, x, y)
    device.slide_to(tab, x + east, y)
    device.let_go(tab)
    expect tab.bounding_box("Stone 5").x.is_near(was.x + east, 0.5)
  }
}

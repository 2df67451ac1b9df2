import test_tabs
import test_tabs { BrowserTab, css }
import ./helpers { open_paused, pixels_of, place_of }

with test_tabs

// A window this narrow shows only part of the seabed. So does a wide one that's zoomed in.
const narrow_width = 360

fn open_narrow() -> BrowserTab {
  tab = open_paused()
  tab.resize(narrow_width, 740)
  tab
}

// Whether the part of the scene that's `x` millimeters from its west side is in the window.
fn is_in_view(tab: BrowserTab, x: Int) -> Bool {
  -1.0 <= tab.bounding_box(css(".scene")).x + pixels_of(tab, x) <= F64(narrow_width) + 1.0
}

test "a narrow window follows the keyboard's pointer along the seabed" {
  set_time_limit(120s)
  tab = open_narrow()
  tab.focus("Settle a larva")
  for _ in 0..20 { tab.press("right") }

  expect is_in_view(tab, 2000)
}

test "wherever the keys put the pointer, it's in view" {
  set_time_limit(120s)
  tab = open_narrow()
  tab.press_in("Settle a larva", "enter")
  var x = 1200
  expect is_in_view(tab, x)
  (key, step) = each(("left", -40), ("right", 40))
  while 0 < x < scene_width {
    tab.press(key)
    x += step
    expect is_in_view(tab, x)
  }
}

test "wherever the keys put a stone, it's in view" {
  set_time_limit(120s)
  tab = open_narrow()
  key = each("left", "right")
  tab.focus("Stone 5")
  for _ in 0..25 {
    tab.press(key)
    expect is_in_view(tab, place_of(tab, 5))
  }
}

import test_tabs
import test_tabs { BrowserTab, css }
import ./census
import ./helpers { hint_of, open_page, phone, pixels_of, place_of, steer_to }
import ./opening
import ./sea { ticks_a_year }
import ./species { Species }
import ./sway

with test_tabs

// Whether the part of the scene that's `x` millimeters from its west side is in a phone's window,
// which shows only part of the seabed. So does a wide one that's zoomed in.
fn is_in_view(tab: BrowserTab, x: Int) -> Bool {
  -1.0 <= tab.bounding_box(css(".scene")).x + pixels_of(tab, x) <= F64(phone.0) + 1.0
}

test "a narrow window follows the keyboard's pointer along the seabed" {
  set_time_limit(120s)
  tab = open_page(window: phone)
  tab.focus("Settle a larva")
  for _ in 0..20 { tab.press("right") }

  expect is_in_view(tab, 2000)
}

test "wherever the keys put the pointer, it's in view" {
  set_time_limit(120s)
  tab = open_page(window: phone)
  tab.press_in("Settle a larva", "enter")
  var x = 1200
  expect is_in_view(tab, x)
  (key, step) = each(("left", -40), ("right", 40))
  while 0 < x < scene_width {
    tab.press(key)
    x += step
    expect is_in_view(tab, x)
  }
}

test "wherever the keys put a stone, it's in view" {
  set_time_limit(120s)
  tab = open_page(window: phone)
  key = each("left", "right")
  tab.focus("Stone 5")
  for _ in 0..25 {
    tab.press(key)
    expect is_in_view(tab, place_of(tab, 5))
  }
}

test "with Shift, the keys can point at a twig that whole steps pass over" {
  set_time_limit(120s)
  (tab, sea) = (open_page(), opening.first_sea())
  polyps = sea.reef.coral.polyps
  var passed = Set<Size>()
  for x in 0..=scene_width by 40 {
    for y in 20..scene_height by 40 {
      found = sway.polyp_drawn_at(sea, Vector { x: F64(x), y: F64(y) }, 26.0, 0.0) else continue
      passed.add(polyps[found].branch)
    }
  }

  twig = polyps.first_where(polyp => not passed.has(polyp.branch)) else panic("none is passed over")
  steer_to(tab, sway.position_of(sea, twig, 0.0).spot())
  figures = census.branch_of(sea.reef, twig.branch)
  expect hint_of(tab).ends_with(
    "this branch has {figures.polyps.with_noun("polyp", "polyps")}, and a recent catch of {figures.recent_flakes.to_fixed(1)} flakes."
  )
}

test "with Shift, a key moves a stone by half a centimeter" {
  set_time_limit(120s)
  tab = open_page()
  start = place_of(tab, 5)
  tab.press_in("Stone 5", "shift+left")
  expect place_of(tab, 5) == start - 5
}

// Two colonies can sway across each other, so this has just one.
test "the keys' finest steps can single out every polyp of a colony" (seed: u16, species: Species) {
  set_time_limit(120s)
  var sea = opening.bare_sea(seed)
  sea.settle(species, 1200)
  sea.advance(8 * ticks_a_year)
  step = step_of(KeyEvent { key: "ArrowRight", shift: true })?.x else panic("the key does nothing")
  for i, polyp in sea.reef.coral.polyps {
    steps = sway.position_of(sea, polyp, 0.0) / step
    nearest = Vector { x: steps.x.round(), y: steps.y.round() } * step
    expect sway.polyp_drawn_at(sea, nearest, 26.0, 0.0) == i
  }
}

import test_tabs
import test_tabs { css, wait }
import ./helpers {
  color_at, flow_line_stretch, is_gold, is_gray, is_red, is_water, open_page, phone, tap_at,
}
import ./opening
import ./space { Spot }
import ./sway

with test_tabs

test "a first visit shows a fan, a whip and the stones, each in its place" {
  set_time_limit(120s)
  tab = open_page(is_playing: true)
  seabed = opening.bare_sea(3).reef.seabed
  (fan, whip) = (seabed.surface_at(640), seabed.surface_at(2380))
  expect is_red(color_at(tab, Spot { ..fan, y: fan.y - 12 }))
  expect is_gold(color_at(tab, Spot { ..whip, y: whip.y - 12 }))
  for stone in seabed.stones {
    expect is_gray(color_at(tab, Spot { ..stone.center, y: stone.center.y - stone.radius / 2 }))
  }

  expect is_water(color_at(tab, Spot { x: 1150, y: 1300 }))
}

test "a brittle star is drawn where it has made its home" {
  set_time_limit(120s)
  tab = open_page(is_playing: true)
  var sea = opening.first_sea()
  wait(2s)
  sea.advance(32)
  expect sea.reef.stars[0].is_at_home()
  color = color_at(tab, sway.star_position(sea, sea.reef.stars[0], 0.0).spot())
  expect color.g > 150 and color.g > color.r
}

test "the Age view shades the oldest wood blue, and Natural brings its color back" {
  set_time_limit(120s)
  tab = open_page()
  foot = opening.bare_sea(3).reef.seabed.surface_at(640)
  trunk = Spot { ..foot, y: foot.y - 12 }
  tab.click("Age")
  wait(450ms)
  shade = color_at(tab, trunk)
  expect (shade.r, shade.g, shade.b) == (0x3b, 0x4a, 0x8c)
  expect opening.first_sea().reef.coral.polyps.map(polyp => polyp.birth_month / 12).max() == 24
  expect tab.is_visible("Budded in year 0") and tab.is_visible("year 24")
  tab.click("Natural")
  wait(450ms)
  expect is_red(color_at(tab, trunk)) and not tab.is_visible("year 24")
}

test "on a phone nothing is cut off, and a tap settles a larva where it lands" {
  set_time_limit(120s)
  tab = open_page(window: phone)
  expect not tab.overflows_horizontally(css("html"))
    and not tab.overflows_horizontally(css(".toolbar"))
  toolbar = tab.bounding_box(css(".toolbar"))
  expect toolbar.y + toolbar.height <= 740.0
  tab.scroll_by(css(".stage"), 250.0, 0.0)
  tap_at(tab, Spot { x: 1150, y: 900 })
  wait(450ms)
  foot = opening.bare_sea(3).reef.seabed.surface_at(1150)
  expect tab.is_visible("6 larvae to settle")
    and is_red(color_at(tab, Spot { ..foot, y: foot.y - 6 }))
}

test "clicking about at random breaks nothing" {
  set_time_limit(120s)
  open_page(is_playing: true).run_random_steps(30)
}

test "the Flow view draws a line where the water really runs over the stones" {
  set_time_limit(120s)
  tab = open_page()
  spots = flow_line_stretch()
  before = spots.sum(spot => color_at(tab, spot).g)
  tab.click("Flow")
  wait(450ms)
  expect spots.sum(spot => color_at(tab, spot).g) > before + 40
}

test "the Catch view shades the best-fed tip by its catch" {
  set_time_limit(120s)
  tab = open_page()
  sea = opening.first_sea()
  tab.click("Catch")
  wait(450ms)
  stars = sea.reef.stars.map(star => sway.star_position(sea, star, 0.0))
  places = sea.reef.coral.polyps.map(polyp => sway.position_of(sea, polyp, 0.0))
  uncovered = List.filled_by(places.size, i => i).filter(i => {
    sea.neighborhood.is_tip(i) and stars.all(star => (star - places[i]).length() > 80.0)
  })

  best = uncovered.max_by(i => sea.reef.recent_catch[i]) else panic("there's no coral")
  color = color_at(tab, places[best].spot())

  // Five sevenths of three flakes is the sixth shade.
  expect sea.reef.recent_catch[best] * 7 / 3000 == 5
  expect (color.r, color.g, color.b) == (0xf8, 0x8c, 0x6c)
  expect tab.is_visible("3 or more flakes a polyp")
}

test "the controls are in the window and clear of the logbook, whatever its shape" {
  set_time_limit(120s)
  tab = open_page()
  for (width, height) in [(1440, 800), (1920, 850), (1366, 620), (1024, 1100), (768, 1000)] {
    tab.resize(width, height)
    wait(450ms)
    (toolbar, scene) = (tab.bounding_box(css(".toolbar")), tab.bounding_box(css(".scene")))
    expect toolbar.y + toolbar.height <= min(F64(height), tab.bounding_box(css(".logbook")).y) + 1.0
    expect scene.y <= 1.0 and (scene.y + scene.height).is_near(toolbar.y, 20.0)
  }
}

// Pruning with a finger.
import test_tabs
import test_tabs { css, wait }
import ../helpers {
  drawn, fan_foot, force_save, gains, hint_of, open_page, phone, pixels_of, place_of, polyp_at,
  saved_reef, tap_at, text_of,
}
import ../opening
import ../space { Spot }

with test_tabs

test "a finger's first tap marks, and a second in the same place cuts what the first marked" {
  set_time_limit(120s)
  tab = open_page(tool: "Prune")
  spot = drawn(703, 882)
  tap_at(tab, spot)
  expect hint_of(tab)
    == "Sea fan 1: this piece has 15 polyps. It would pass on 10.2 flakes' worth of food. "
      + "1 star would lose its home. Tap there again to cut it."
  expect text_of(tab, ".polyps") == "601 polyps"

  // The second may follow at once, or land nearer to the next polyp down.
  (pause, slip) = each((0ms, 0), (2s, 0), (2s, 14))
  wait(pause)
  tap_at(tab, Spot { ..spot, y: spot.y + slip })
  expect text_of(tab, ".polyps") == "586 polyps"
  reef = saved_reef(tab)
  expect reef.stars[0].place == :on_polyp(polyp_at(reef, 692, 962)) and reef.stars[0].home is none
  expect gains(reef) == List.filled(17, 598) and reef.larder.cut_away == 16

  // A third only marks the stump.
  tap_at(tab, spot)
  expect text_of(tab, ".polyps") == "586 polyps" and tab.has_text(css(".hint"), "Tap there again")
}

test "a tap somewhere else moves the mark or clears it, and cuts nothing" {
  set_time_limit(120s)
  tab = open_page(tool: "Prune")
  for elsewhere in [drawn(2423, 1081), Spot { x: 1150, y: 600 }, Spot { x: 1958, y: 1370 }] {
    tap_at(tab, drawn(703, 882))
    expect tab.has_text(css(".hint"), "15 polyps")
    tap_at(tab, elsewhere)
    expect not tab.has_text(css(".hint"), "15 polyps") and text_of(tab, ".polyps") == "601 polyps"
  }
}

test "on a phone, two taps cut a foot on a stone, even with a change of view between them" {
  set_time_limit(120s)
  tab = open_page()
  tab.resize(each(320, 360), 740)
  tab.tap("Prune")
  expect not tab.overflows_horizontally(css("html"))
  tap_at(tab, fan_foot)
  tab.tap("Catch")
  expect tab.has_text(css(".hint"), "the whole colony") and text_of(tab, ".polyps") == "601 polyps"
  tap_at(tab, fan_foot)
  expect text_of(tab, ".polyps") == "136 polyps" and place_of(tab, 1) == 644
}

test "on a phone, all of the hint shows, and the food only moves at the second tap" {
  set_time_limit(120s)
  tab = open_page(window: phone)
  tab.tap("Prune")
  tap_at(tab, drawn(703, 882))
  expect tab.has_text(css(".hint"), "has 15 polyps. It would pass on 10.2 flakes' worth of food.")
  (hint, scene) = (tab.bounding_box(css(".hint")), tab.bounding_box(css(".porthole")))
  expect hint.x >= 0.0 and hint.x + hint.width <= 360.0
  expect not tab.overflows_horizontally(css(".hint"))
  expect hint.y + hint.height <= scene.y + scene.height <= 740.0

  // It lies below the fan's foot, so it hides none of that coral.
  expect hint.y > tab.bounding_box(css(".scene")).y + pixels_of(tab, fan_foot.y)
  force_save(tab)
  expect saved_reef(tab) == opening.first_sea().reef
  tap_at(tab, drawn(703, 882))
  reef = saved_reef(tab)
  expect gains(reef) == List.filled(17, 598) and reef.larder.cut_away == 16
}

test "choosing a species clears a tap's mark, so the next tap with Prune only marks" {
  set_time_limit(120s)
  tab = open_page(window: (390, 664), has_touch_screen: true)
  tab.tap("Prune")
  tap_at(tab, drawn(703, 882))
  expect tab.has_text(css(".hint"), "has 15 polyps")
  tab.tap("Thicket")
  expect hint_of(tab).starts_with("Pick a spot in the water")
  tab.tap("Prune")
  expect hint_of(tab).starts_with("Point at a polyp to mark it")
  tap_at(tab, drawn(703, 882))
  expect tab.has_text(css(".hint"), "has 15 polyps") and text_of(tab, ".polyps") == "601 polyps"
}

test "a tap's mark stays through a skip, and a second tap cuts all that has grown from it" {
  set_time_limit(120s)
  tab = open_page(window: (390, 664), has_touch_screen: true)
  tab.tap("Prune")
  tap_at(tab, drawn(703, 882))
  tab.tap("+10 years")
  wait(4s)
  expect tab.has_text(css(".hint"), "has 54 polyps. It would pass on 52.0 flakes' worth of food.")
  expect text_of(tab, ".polyps") == "872 polyps"
  tap_at(tab, drawn(703, 882))
  expect text_of(tab, ".polyps") == "818 polyps"
}

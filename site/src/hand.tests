import test_tabs
import test_tabs { css, wait }
import ./helpers {
  click_at, color_at, drawn, hint_of, hover_at, is_gold, is_water, laptop, open_page, place_of,
  stone_stays, text_of,
}
import ./opening

with test_tabs

test "the chosen kind of larva settles below the click, and grows there" {
  set_time_limit(120s)
  tab = open_page()
  foot = opening.bare_sea(3).reef.seabed.surface_at(1150)
  stem = Spot { ..foot, y: foot.y - 12 }
  tab.click("Sea whip")
  hover_at(tab, Spot { x: 1150, y: 600 })
  expect hint_of(tab) == "Settle a sea whip here. It sends up a few tall stems."
  expect tab.is_visible("7 larvae to settle")
  click_at(tab, Spot { x: 1150, y: 600 })
  expect tab.is_visible("Sea whip 2 has settled.") and tab.is_visible("6 larvae to settle")
  tab.click("+10 years")
  wait(4s)
  expect color_at(tab, stem).g > 120
}

test "a second larva can't settle on the first" {
  set_time_limit(120s)
  tab = open_page()
  click_at(tab, Spot { x: 1150, y: 600 })
  hover_at(tab, Spot { x: 1150, y: 610 })
  expect hint_of(tab) == "There's no room for a larva there."
  click_at(tab, Spot { x: 1157, y: 800 })
  expect tab.has_text(css(".toasts"), "There's no room for a larva there.")
  expect tab.is_visible("6 larvae to settle")
}

test "the hint doesn't refuse a larva that has just settled, until the pointer moves" {
  set_time_limit(120s)
  tab = open_page()
  match each("click", "double click", "tap", "enter") {
    "click" => click_at(tab, Spot { x: 1150, y: 600 })
    "double click" => tab.double_click("Settle a larva")
    "tap" => tab.tap("Settle a larva")
    else => for _ in 0..2 { tab.press_in("Settle a larva", "enter") }
  }

  wait(450ms)
  expect tab.is_visible("6 larvae to settle")
  expect hint_of(tab) == "Your larva has settled. Pick another spot for the next."
  tab.press("up")
  expect hint_of(tab) == "There's no room for a larva there."
}

test "a double click settles one larva, with no complaint" {
  set_time_limit(120s)
  tab = open_page()
  tab.double_click("Settle a larva")
  expect tab.is_visible("6 larvae to settle") and tab.count(css(".toast")) == 1
}

test "a press on the water that's let go on a stone or a control settles no larva" {
  set_time_limit(120s)
  tab = open_page()
  for end in ["Stone 5", "Flow"] {
    hover_at(tab, Spot { x: 1150, y: 600 })
    tab.pointer_down()
    tab.point_at(end, 25.0, 25.0)
    tab.pointer_up()
    expect tab.is_visible("7 larvae to settle")
  }
}

test "Undo takes back just the latest larva, and wipes it from the picture" {
  set_time_limit(120s)
  tab = open_page()
  foot = opening.bare_sea(3).reef.seabed.surface_at(1150)
  above = Spot { ..foot, y: foot.y - 14 }
  click_at(tab, Spot { x: 1750, y: 600 })
  click_at(tab, Spot { x: 1150, y: 600 })
  expect not is_water(color_at(tab, above))
  tab.click("Undo")
  wait(450ms)
  expect tab.is_visible("6 larvae to settle") and not tab.is_visible("Undo")
  expect is_water(color_at(tab, above))
}

test "a skip withdraws Undo at once, and for good" {
  set_time_limit(120s)
  tab = open_page()
  click_at(tab, Spot { x: 1150, y: 600 })
  expect tab.is_visible("Undo")
  tab.click("+10 years")
  expect text_of(tab, ".year") == "Year 25" and not tab.is_visible("Undo")
  always(() => not tab.is_visible("Undo"), () => wait(4s))
  expect text_of(tab, ".year") == "Year 35" and tab.is_visible("6 larvae to settle")
}

test "a stone's move withdraws Undo, and the next larva's Undo keeps that move" {
  set_time_limit(120s)
  tab = open_page()
  click_at(tab, Spot { x: 1150, y: 600 })
  tab.press_in("Stone 5", "left")
  expect place_of(tab, 5) == 1918 and not tab.is_visible("Undo")
  click_at(tab, Spot { x: 1750, y: 600 })
  tab.click("Undo")
  expect tab.is_visible("6 larvae to settle") and place_of(tab, 5) == 1918
  hover_at(tab, Spot { x: 1150, y: 600 })
  expect hint_of(tab) == "There's no room for a larva there."
  hover_at(tab, Spot { x: 1750, y: 600 })
  expect hint_of(tab).starts_with("Settle a sea fan here.")
}

test "another current withdraws Undo" {
  set_time_limit(120s)
  tab = open_page()
  click_at(tab, Spot { x: 1150, y: 600 })
  tab.click("Westward")
  expect not tab.is_visible("Undo") and tab.attribute("Westward", "aria-pressed") == "true"
}

test "two years withdraw Undo, even while the pointer or the focus rests on it" {
  set_time_limit(120s)
  tab = open_page()
  tab.click("Play")
  click_at(tab, Spot { x: 1150, y: 600 })
  if each(true, false) { tab.hover("Undo") } else { tab.focus("Undo") }
  wait(4s)
  expect text_of(tab, ".year") == "Year 26" and tab.is_visible("Undo")

  // The toast's own six seconds are up, and two years take eight.
  wait(3s)
  expect tab.is_visible("Undo")
  wait(1s)
  expect not tab.is_visible("Undo") and tab.is_visible("6 larvae to settle")

  // What rested on that offer doesn't hold up the next one.
  tab.click("Pause")
  click_at(tab, Spot { x: 1750, y: 600 })
  expect tab.is_visible("Undo")
  wait(6s)
  expect not tab.is_visible("Undo")
}

test "Undo stays through whatever leaves the sea as it was" {
  set_time_limit(120s)
  tab = open_page()
  click_at(tab, Spot { x: 1150, y: 600 })
  click_at(tab, Spot { x: 1157, y: 800 })
  expect tab.has_text(css(".toasts"), "There's no room for a larva there.")
  tab.press_in("Stone 1", "left")
  expect hint_of(tab) == stone_stays
  for label in ["To and fro", "Catch", "Thicket", "Fast", "Pause"] { tab.click(label) }

  tab.click("Undo")
  expect tab.is_visible("7 larvae to settle") and tab.attribute("Catch", "aria-pressed") == "true"
}

test "in a pause, Undo lasts six seconds, or for as long as the pointer rests on it" {
  set_time_limit(120s)
  tab = open_page()
  tab.set_frame_rate(1)
  click_at(tab, Spot { x: 1150, y: 600 })
  tab.hover("Undo")
  wait(30s)
  tab.click("Undo")
  expect tab.is_visible("7 larvae to settle") and text_of(tab, ".year") == "Year 25"
  click_at(tab, Spot { x: 1150, y: 600 })
  wait(5s)
  expect tab.is_visible("Undo")
  wait(1s)
  expect not tab.is_visible("Undo") and tab.is_visible("6 larvae to settle")
}

test "the larvae run out" {
  set_time_limit(120s)
  tab = open_page()
  for i in 0..8 { click_at(tab, Spot { x: 1100 + 100 * i, y: 600 }) }

  expect tab.is_visible("0 larvae to settle") and tab.is_disabled("Sea fan")
  expect tab.has_text(css(".toasts"), "You have no larvae left.")
}

test "once all the larvae have settled, the hint says so, and still gives a branch's figures" {
  set_time_limit(120s)
  tab = open_page(window: laptop)
  for x in [200, 400, 1150, 1250, 1750, 2600, 2700] { click_at(tab, Spot { x, y: 600 }) }

  hover_at(tab, Spot { x: 1050, y: 600 })
  expect hint_of(tab) == "All your larvae have settled. Point at a branch to see how it's feeding."
  hover_at(tab, drawn(703, 882))
  expect hint_of(tab).starts_with("Sea fan 1: this branch has 21 polyps")
}

test "the keyboard can aim and settle a larva" {
  set_time_limit(120s)
  tab = open_page()
  tab.press_in("Settle a larva", "enter")
  expect tab.is_visible("7 larvae to settle")
  expect hint_of(tab).starts_with("Settle a sea fan here.")
  tab.press("enter")
  tab.press("left")
  tab.press("enter")
  expect tab.is_visible("5 larvae to settle")
}

test "pointing at coral lights up a branch and gives its figures, and a click settles nothing" {
  set_time_limit(120s)
  tab = open_page()
  sea = opening.first_sea()
  polyps = sea.reef.coral.polyps
  home = sea.reef.stars[1].home else panic("the star has no home")
  members = List.filled_by(polyps.size, i => i).filter(i => polyps[i].branch == home.branch)
  flakes = (F64(members.sum(i => sea.reef.recent_catch[i])) / 1000.0).to_fixed(1)
  stem = sway.position_of(sea, polyps[members[1]], 0.0).spot()
  expect is_gold(color_at(tab, stem))
  click_at(tab, sway.position_of(sea, polyps[members[members.size - 2]], 0.0).spot())
  expect hint_of(tab)
    == "Sea whip 1: this branch has {members.size} polyps, and a recent catch of {flakes} flakes. A brittle star has chosen it."
  expect color_at(tab, stem).b > 230 and tab.is_visible("7 larvae to settle")
}

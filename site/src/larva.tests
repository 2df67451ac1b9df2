import test_tabs
import test_tabs { css, wait }
import ./helpers { click_at, color_at, drawn, hint_of, hover_at, laptop, open_page }
import ./opening

with test_tabs

test "the chosen kind of larva settles below the click, and grows there" {
  set_time_limit(120s)
  tab = open_page()
  foot = opening.bare_sea(3).reef.seabed.surface_at(1150)
  stem = Spot { ..foot, y: foot.y - 12 }
  tab.click("Sea whip")
  hover_at(tab, Spot { x: 1150, y: 600 })
  expect hint_of(tab) == "Settle a sea whip here. It sends up a few tall stems."
  expect tab.is_visible("7 larvae to settle")
  click_at(tab, Spot { x: 1150, y: 600 })
  expect tab.is_visible("Sea whip 2 has settled.") and tab.is_visible("6 larvae to settle")
  tab.click("+10 years")
  wait(4s)
  expect color_at(tab, stem).g > 120
}

test "a second larva can't settle on the first" {
  set_time_limit(120s)
  tab = open_page()
  click_at(tab, Spot { x: 1150, y: 600 })
  hover_at(tab, Spot { x: 1150, y: 610 })
  expect hint_of(tab) == "There's no room for a larva there."
  click_at(tab, Spot { x: 1157, y: 800 })
  expect tab.has_text(css(".toasts"), "There's no room for a larva there.")
  expect tab.is_visible("6 larvae to settle")
}

test "the hint doesn't refuse a larva that has just settled, until the pointer moves" {
  set_time_limit(120s)
  tab = open_page()
  match each("click", "double click", "tap", "enter") {
    "click" => click_at(tab, Spot { x: 1150, y: 600 })
    "double click" => tab.double_click("Settle a larva")
    "tap" => tab.tap("Settle a larva")
    else => for _ in 0..2 { tab.press_in("Settle a larva", "enter") }
  }

  wait(450ms)
  expect tab.is_visible("6 larvae to settle")
  expect hint_of(tab) == "Your larva has settled. Pick another spot for the next."
  tab.press("up")
  expect hint_of(tab) == "There's no room for a larva there."
}

test "a double click settles one larva, with no complaint" {
  set_time_limit(120s)
  tab = open_page()
  tab.double_click("Settle a larva")
  expect tab.is_visible("6 larvae to settle") and tab.count(css(".toast")) == 1
}

test "a press on the water that's let go on a stone or a control settles no larva" {
  set_time_limit(120s)
  tab = open_page()
  for end in ["Stone 5", "Flow"] {
    hover_at(tab, Spot { x: 1150, y: 600 })
    tab.pointer_down()
    tab.point_at(end, 25.0, 25.0)
    tab.pointer_up()
    expect tab.is_visible("7 larvae to settle")
  }
}

test "the larvae run out" {
  set_time_limit(120s)
  tab = open_page()
  for i in 0..8 { click_at(tab, Spot { x: 1100 + 100 * i, y: 600 }) }

  expect tab.is_visible("0 larvae to settle") and tab.is_disabled("Sea fan")
  expect tab.has_text(css(".toasts"), "You have no larvae left.")
}

test "once all the larvae have settled, the hint says so, and still gives a branch's figures" {
  set_time_limit(120s)
  tab = open_page(window: laptop)
  for x in [200, 400, 1150, 1250, 1750, 2600, 2700] { click_at(tab, Spot { x, y: 600 }) }

  hover_at(tab, Spot { x: 1050, y: 600 })
  expect hint_of(tab) == "All your larvae have settled. Point at a branch to see how it's feeding."
  hover_at(tab, drawn(703, 882))
  expect hint_of(tab).starts_with("Sea fan 1: this branch has 21 polyps")
}

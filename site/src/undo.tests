import test_tabs
import test_tabs { css, wait }
import ./helpers {
  click_at, color_at, drawn, hint_of, hover_at, is_water, open_page, place_of, stone_stays, text_of,
}
import ./opening
import ./space { Spot }

with test_tabs

test "Undo takes back just the latest larva, and wipes it from the picture" {
  set_time_limit(120s)
  tab = open_page()
  foot = opening.bare_sea(3).reef.seabed.surface_at(1150)
  above = Spot { ..foot, y: foot.y - 14 }
  click_at(tab, Spot { x: 1750, y: 600 })
  click_at(tab, Spot { x: 1150, y: 600 })
  expect not is_water(color_at(tab, above))
  tab.click("Undo")
  wait(450ms)
  expect tab.is_visible("6 larvae to settle") and not tab.is_visible("Undo")
  expect is_water(color_at(tab, above))
}

test "a skip withdraws Undo at once, and for good" {
  set_time_limit(120s)
  tab = open_page()
  click_at(tab, Spot { x: 1150, y: 600 })
  expect tab.is_visible("Undo")
  tab.click("+10 years")
  expect text_of(tab, ".year") == "Year 25" and not tab.is_visible("Undo")
  always(() => not tab.is_visible("Undo"), () => wait(4s))
  expect text_of(tab, ".year") == "Year 35" and tab.is_visible("6 larvae to settle")
}

test "a stone's move withdraws Undo, and the next larva's Undo keeps that move" {
  set_time_limit(120s)
  tab = open_page()
  click_at(tab, Spot { x: 1150, y: 600 })
  tab.press_in("Stone 5", "left")
  expect place_of(tab, 5) == 1918 and not tab.is_visible("Undo")
  click_at(tab, Spot { x: 1750, y: 600 })
  tab.click("Undo")
  expect tab.is_visible("6 larvae to settle") and place_of(tab, 5) == 1918
  hover_at(tab, Spot { x: 1150, y: 600 })
  expect hint_of(tab) == "There's no room for a larva there."
  hover_at(tab, Spot { x: 1750, y: 600 })
  expect hint_of(tab).starts_with("Settle a sea fan here.")
}

test "another current withdraws Undo" {
  set_time_limit(120s)
  tab = open_page()
  click_at(tab, Spot { x: 1150, y: 600 })
  tab.click("Westward")
  expect not tab.is_visible("Undo") and tab.attribute("Westward", "aria-pressed") == "true"
}

test "two years withdraw Undo, even while the pointer or the focus rests on it" {
  set_time_limit(120s)
  tab = open_page()
  tab.click("Play")
  click_at(tab, Spot { x: 1150, y: 600 })
  if each(true, false) { tab.hover("Undo") } else { tab.focus("Undo") }
  wait(4s)
  expect text_of(tab, ".year") == "Year 26" and tab.is_visible("Undo")

  // The toast's own six seconds are up, and two years take eight.
  wait(3s)
  expect tab.is_visible("Undo")
  wait(1s)
  expect not tab.is_visible("Undo") and tab.is_visible("6 larvae to settle")

  // What rested on that offer doesn't hold up the next one.
  tab.click("Pause")
  click_at(tab, Spot { x: 1750, y: 600 })
  expect tab.is_visible("Undo")
  wait(6s)
  expect not tab.is_visible("Undo")
}

test "Undo stays through whatever leaves the sea as it was" {
  set_time_limit(120s)
  tab = open_page()
  click_at(tab, Spot { x: 1150, y: 600 })
  click_at(tab, Spot { x: 1157, y: 800 })
  expect tab.has_text(css(".toasts"), "There's no room for a larva there.")
  tab.press_in("Stone 1", "left")
  expect hint_of(tab) == stone_stays
  for label in ["To and fro", "Catch", "Thicket", "Fast", "Pause"] { tab.click(label) }

  tab.click("Undo")
  expect tab.is_visible("7 larvae to settle") and tab.attribute("Catch", "aria-pressed") == "true"
}

test "in a pause, Undo lasts six seconds, or for as long as the pointer rests on it" {
  set_time_limit(120s)
  tab = open_page()
  tab.set_frame_rate(1)
  click_at(tab, Spot { x: 1150, y: 600 })
  tab.hover("Undo")
  wait(30s)
  tab.click("Undo")
  expect tab.is_visible("7 larvae to settle") and text_of(tab, ".year") == "Year 25"
  click_at(tab, Spot { x: 1150, y: 600 })
  wait(5s)
  expect tab.is_visible("Undo")
  wait(1s)
  expect not tab.is_visible("Undo") and tab.is_visible("6 larvae to settle")
}

test "only the latest cut or larva can be undone" {
  set_time_limit(120s)
  tab = open_page()
  click_at(tab, Spot { x: 1150, y: 600 })
  tab.click("Prune")
  click_at(tab, drawn(2423, 1081))
  click_at(tab, drawn(703, 882))
  expect text_of(tab, ".polyps") == "579 polyps" and tab.count("Undo") == 1
  tab.click("Undo")
  expect text_of(tab, ".polyps") == "594 polyps" and not tab.is_visible("Undo")
  click_at(tab, drawn(703, 882))
  tab.click("Sea whip")
  click_at(tab, Spot { x: 1750, y: 600 })
  tab.click("Undo")
  expect text_of(tab, ".polyps") == "579 polyps" and not tab.is_visible("Undo")
}

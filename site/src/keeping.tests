import test_tabs
import test_tabs { css, open_tab, wait }
import ./helpers { click_at, open_page, open_paused, text_of }
import ./space { Spot }

with test_tabs

test "the reef is just as it was left after a reload" {
  set_time_limit(120s)
  tab = open_paused()
  tab.click("Eastward")
  click_at(tab, Spot { x: 1150, y: 600 })
  tab.press_in("Stone 5", "left")
  (logbook, stone) = (text_of(tab, ".logbook"), tab.attribute("Stone 5", "aria-valuenow"))
  tab.reload()
  expect tab.is_visible("6 larvae to settle")
    and tab.attribute("Eastward", "aria-pressed") == "true"
  expect text_of(tab, ".logbook") == logbook and tab.attribute("Stone 5", "aria-valuenow") == stone
}

test "a saved reef that breaks a rule is set aside for a fresh one" {
  set_time_limit(120s)
  tab = open_paused()
  click_at(tab, Spot { x: 1150, y: 600 })
  tab.hide()
  saved = tab.stored(:local, "marine-snow") else panic("nothing was saved")
  expect saved.contains(`"caught":`)
  tab.store(:local, "marine-snow", saved.replace(`"caught":`, `"caught":1`), is_heard: false)
  tab.show()
  tab.reload()
  expect tab.is_visible("7 larvae to settle") and text_of(tab, ".year") == "Year 25"
}

test "a second window follows the first, and doesn't overwrite it" {
  set_time_limit(120s)
  first = open_paused()
  click_at(first, Spot { x: 1150, y: 600 })
  wait(4s)
  second = open_page()
  second.click("Play")
  wait(3s)
  expect second.is_visible("6 larvae to settle")
    and second.attribute("Pause", "aria-pressed") == "true"
  expect second.is_visible("This reef is growing in another window, so it's paused here.")
}

test "Undo is withdrawn once another window's reef has taken over" {
  set_time_limit(120s)
  tab = open_paused()
  click_at(tab, Spot { x: 1150, y: 600 })
  expect tab.is_visible("Undo")
  tab.store(:local, "marine-snow", json.encode(Saved { reef: opening.bare_sea(1).reef }))
  wait(450ms)
  expect tab.is_visible("9 larvae to settle") and not tab.is_visible("Undo")
}

import test_tabs
import test_tabs { wait }
import ./helpers { click_at, open_page, text_of }
import ./opening
import ./space { Spot }

with test_tabs

test "a year takes four seconds, or one when it's fast, and none passes in a pause" {
  set_time_limit(120s)
  tab = open_page(is_playing: true)
  wait(3500ms)
  expect text_of(tab, ".year") == "Year 25"
  wait(1s)
  expect text_of(tab, ".year") == "Year 26"
  tab.click("Fast")
  wait(2s)
  expect text_of(tab, ".year") == "Year 28"
  tab.click("Pause")
  wait(4s)
  expect text_of(tab, ".year") == "Year 28"
}

test "skipping passes just ten years, and the heading counts what lives then" {
  set_time_limit(120s)
  tab = open_page()
  tab.click("+10 years")
  expect tab.is_disabled("+10 years")
  wait(4s)
  var later = opening.first_sea()
  later.advance(600)
  expect text_of(tab, ".year") == "Year 35" and tab.is_enabled("+10 years")
  expect text_of(tab, ".polyps") == "{later.reef.coral.polyps.size.with_commas()} polyps"
  expect text_of(tab, ".stars") == "{later.reef.stars.size} brittle stars"
}

test "the keyboard can skip one decade after another, and a press during a skip adds nothing" {
  set_time_limit(120s)
  tab = open_page()
  tab.press_in("+10 years", "enter")
  wait(1s)
  expect tab.is_focused("+10 years") and tab.is_disabled("+10 years")
  tab.press("enter")
  wait(6s)
  expect text_of(tab, ".year") == "Year 35"
  expect tab.is_focused("+10 years") and tab.is_enabled("+10 years")
  tab.press("enter")
  wait(4s)
  expect text_of(tab, ".year") == "Year 45"
}

test "Pause stops a skip partway" {
  set_time_limit(120s)
  tab = open_page(is_playing: true)
  tab.click("+10 years")
  wait(1s)
  tab.click("Pause")
  wait(3s)
  expect text_of(tab, ".year") == "Year 28"
}

test "undoing a larva that settled during a skip doesn't cut the skip short" {
  set_time_limit(120s)
  tab = open_page()
  tab.click("+10 years")
  wait(1s)
  click_at(tab, Spot { x: 1150, y: 600 })
  tab.click("Undo")
  wait(3s)
  expect text_of(tab, ".year") == "Year 35" and tab.is_visible("7 larvae to settle")
}

test "Undo leaves a skip that was stopped in the year where it was stopped" {
  set_time_limit(120s)
  tab = open_page()
  tab.click("+10 years")
  wait(700ms)
  click_at(tab, Spot { x: 1150, y: 600 })
  tab.click("Pause")
  stopped = text_of(tab, ".year")
  tab.click("Undo")
  expect text_of(tab, ".year") != stopped
  wait(3s)
  expect text_of(tab, ".year") == stopped and tab.is_visible("7 larvae to settle")
}

test "the coral grows as it would in the current that's chosen" {
  set_time_limit(120s)
  tab = open_page()
  tab.click("Westward")
  expect tab.attribute("Westward", "aria-pressed") == "true"
  tab.click("+10 years")
  wait(4s)
  var later = opening.first_sea()
  later.tide = :westward
  later.advance(600)
  expect text_of(tab, ".polyps") == "{later.reef.coral.polyps.size.with_commas()} polyps"
}

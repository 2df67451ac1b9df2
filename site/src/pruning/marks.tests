// Which piece is marked, and how often a click or a key cuts it.
import test_tabs
import test_tabs { css, wait }
import ../helpers {
  click_at, drawn, fan_foot, hint_of, hover_at, open_page, place_of, polyp_at,
  save_in_another_window, saved_reef, steer_to, text_of,
}
import ../opening
import ../reef { Reef }
import ../space { Spot }

with test_tabs

// Returns how many polyps are on the same branch as this one.
fn branch_length(reef: Reef, x: Int, y: Int) -> Int {
  branch = reef.coral.polyps[polyp_at(reef, x, y)].branch
  reef.coral.polyps.count(polyp => polyp.branch == branch)
}

test "a double click cuts the marked tip once, a star below it stays, and open water cuts nothing" {
  set_time_limit(120s)
  tab = open_page(tool: "Prune")
  hover_at(tab, drawn(2423, 1081))
  expect hint_of(tab)
    == "Sea whip 1: this piece has 8 polyps. It would pass on 12.4 flakes' worth of food. "
      + "No star would lose its home."
  expect tab.is_visible("0 polyps cut away on this seabed.")
  tab.double_click(css(".scene"))
  expect text_of(tab, ".polyps") == "593 polyps" and tab.is_visible("Cut 8 polyps from Sea whip 1.")
  reef = saved_reef(tab)
  expect branch_length(reef, 2422, 1129) == 21
  expect reef.stars[1].is_at_home() and reef.stars[1].home?.perch == polyp_at(reef, 2422, 1129)
  expect tab.is_visible("8 polyps cut away on this seabed.") and tab.texts(css("dd"))[0] == "1,981"
  expect tab.has_text(css(".guide"), "A cut takes one polyp and all that grew from it")
  click_at(tab, Spot { x: 1150, y: 600 })
  expect saved_reef(tab) == reef and tab.is_visible("7 larvae to settle")
  expect hint_of(tab).starts_with("Point at a polyp to mark it")
}

test "a double click on a foot makes one cut, which can be undone" {
  set_time_limit(120s)
  tab = open_page(tool: "Prune")
  hover_at(tab, fan_foot)
  tab.double_click(css(".scene"))
  expect text_of(tab, ".polyps") == "136 polyps" and place_of(tab, 1) == 644
  expect tab.is_visible("Undo")
}

test "a held key makes one cut, and the next press makes another" {
  set_time_limit(120s)
  (tab, key) = (open_page(tool: "Prune"), each("enter", "space"))
  steer_to(tab, drawn(2423, 1081))
  tab.key_down(key)
  for _ in 0..3 { tab.key_repeat(key) }

  tab.key_up(key)
  expect text_of(tab, ".polyps") == "593 polyps"
  expect hint_of(tab).starts_with("Sea whip 1: this piece has 1 polyp.")
  tab.press(key)
  expect text_of(tab, ".polyps") == "592 polyps"
}

test "the mark stays on its polyp as the coral sways under a resting pointer" {
  set_time_limit(120s)
  tab = open_page(tool: "Prune")
  hover_at(tab, drawn(703, 882))
  tab.press_in("Play", "enter")
  wait(6s)
  tab.pointer_down()
  tab.pointer_up()
  first = opening.first_sea().reef
  left = saved_reef(tab).coral.polyps.map(polyp => polyp.spot)
  expect first.coral.polyps.count(polyp => not left.has(polyp.spot)) == 15
  expect not left.has(Spot { x: 703, y: 882 })
}

test "a mark doesn't carry over to another window's reef" {
  set_time_limit(120s)
  tab = open_page(tool: "Prune")
  hover_at(tab, drawn(703, 882))
  save_in_another_window(tab, opening.bare_sea(1).reef)
  tab.pointer_down()
  tab.pointer_up()
  expect hint_of(tab) == "There's no coral to prune. Choose a larva to settle."
  expect tab.is_visible("9 larvae to settle")
}

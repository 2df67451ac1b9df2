// What a cut leaves of a colony: its branches, its name and its hold on a stone.
import test_tabs
import test_tabs { BrowserTab, css, wait }
import ../branches
import ../helpers {
  click_at, color_at, drawn, fan_foot, gains, hint_of, hover_at, is_gold, laptop, open_page,
  place_of, polyp_at, saved_reef, savings_at, stone_stays, text_of,
}
import ../opening
import ../space { Spot }
import ../stars { Star }

with test_tabs

fn names(tab: BrowserTab) -> Text { text_of(tab, "tbody tr > :first-child") }

test "a side stem is still its own branch once the main stem is cut, and after a reload" {
  set_time_limit(120s)
  tab = open_page(tool: "Prune")
  click_at(tab, drawn(2379, 1353))
  expect tab.is_visible("104 polyps cut away on this seabed.")
  (reef, logbook) = (saved_reef(tab), text_of(tab, ".logbook"))
  lengths = branches.lengths_by_branch(reef.coral)
  whip = List.filled_by(lengths.size, i => i).filter(i => reef.coral.polyps[i].species == :whip)
  expect whip.map(i => lengths[i]).filter(length => length > 0) == [4, 20, 8]
  expect lengths[polyp_at(reef, 2364, 1361)] == 8
  tab.reload()
  expect text_of(tab, ".logbook") == logbook
  hover_at(tab, Spot { x: 2364, y: 1361 })
  expect hint_of(tab).starts_with("Sea whip 1: this branch has 8 polyps")
  tab.click("+10 years")
  wait(4s)
  tab.hide()
  later = saved_reef(tab)
  stump = polyp_at(later, 2379, 1369)
  bud = later.coral.polyps[reef.coral.polyps.size..].first_where(polyp => polyp.parent == stump)
    else panic("the stump hasn't budded")
  expect bud.branch == bud.foot and bud.depth == 4
}

test "a colony that's cut gives its larva back, and no name or color is passed on" {
  set_time_limit(120s)
  tab = open_page()
  seabed = opening.bare_sea(3).reef.seabed
  feet = [1150, 200, 400, 1250, 1750, 2600, 2700].map(x => seabed.surface_at(x))
  for foot in feet { click_at(tab, Spot { ..foot, y: 600 }) }

  expect tab.is_visible("0 larvae to settle") and tab.is_disabled("Sea fan")
  colors = feet[1..].map(foot => color_at(tab, Spot { ..foot, y: foot.y - 4 }))
  tab.click("Prune")
  click_at(tab, feet[0])
  expect tab.is_visible("1 larva to settle") and tab.is_visible("Sea fan 2 has been cut away.")
  kept = "Sea fan 1|Sea whip 1|Sea fan 3|Sea fan 4|Sea fan 5|Sea fan 6|Sea fan 7|Sea fan 8"
  expect names(tab) == kept
  expect feet[1..].map(foot => color_at(tab, Spot { ..foot, y: foot.y - 4 })) == colors
  tab.click("Sea fan")
  click_at(tab, Spot { x: 1150, y: 600 })
  expect names(tab) == "{kept}|Sea fan 9" and tab.is_visible("0 larvae to settle")

  // Prune can still be put down, and the button that does it keeps the focus.
  tab.click("Prune")
  expect tab.attribute("Sea fan", "aria-pressed") == "false"
  tab.press_in("Thicket", "enter")
  expect tab.attribute("Prune", "aria-pressed") == "false" and tab.is_focused("Thicket")
}

test "a foot on a stone can be cut, and Undo brings back the colony, its stars and its hold" {
  set_time_limit(120s)
  tab = open_page(tool: "Prune")
  if each(false, true) { tab.focus("Cut the marked piece") }
  hover_at(tab, each(Spot { x: 640, y: 1261 }, fan_foot))
  expect hint_of(tab)
    == "Sea fan 1: this is the whole colony, of 465 polyps. No food would be passed on. "
      + "1 star would lose its home."
  tab.pointer_down()
  tab.pointer_up()
  expect text_of(tab, ".clock p") == "Year 25|136 polyps|2 brittle stars"
  expect tab.is_visible("8 larvae to settle")
  cut = saved_reef(tab)
  expect cut.larder.cut_away == 190_040 and gains(cut).is_empty()
  tab.click("Undo")
  expect text_of(tab, ".polyps") == "601 polyps" and tab.is_visible("7 larvae to settle")
  expect saved_reef(tab) == opening.first_sea().reef
  expect tab.is_visible("0 polyps cut away on this seabed.")
  tab.press_in("Stone 1", "left")
  expect place_of(tab, 1) == 644 and hint_of(tab) == stone_stays
}

test "a stone comes free with its colony, and the next fan has a new name, after a reload too" {
  set_time_limit(120s)
  tab = open_page(tool: "Prune")
  click_at(tab, fan_foot)
  expect place_of(tab, 1) == 644 and tab.is_visible("Undo")
  tab.press_in("Stone 1", "left")
  expect place_of(tab, 1) == 604 and not tab.is_visible("Undo")
  tab.click("Sea fan")
  click_at(tab, Spot { x: 1150, y: 600 })
  expect tab.is_visible("Sea fan 2 has settled.") and not tab.has_text(css(".hint"), "no room")
  hover_at(tab, Spot { x: 1750, y: 600 })
  wait(450ms)
  larva = opening.bare_sea(3).reef.seabed.surface_at(1150)
  spots = [Spot { ..larva, y: larva.y - 4 }, drawn(2379, 1369)]
  colors = spots.map(spot => color_at(tab, spot))

  // The second fan is orange where the first was red, and the first whip is gold.
  expect colors[0].g > colors[0].b + 20 and is_gold(colors[1])
  tab.reload()
  wait(450ms)
  expect names(tab) == "Sea whip 1|Sea fan 2" and spots.map(spot => color_at(tab, spot)) == colors
}

test "a fan that's cut back to its foot still holds its stone, and grows again" {
  set_time_limit(300s)
  tab = open_page(tool: "Prune")
  click_at(tab, drawn(639, 1245))
  expect text_of(tab, ".polyps") == "137 polyps" and tab.is_visible("7 larvae to settle")
  tab.press_in("Stone 1", "left")
  expect place_of(tab, 1) == 644 and hint_of(tab) == stone_stays
  expect saved_reef(tab).stars[0] is Star { place: :on_seabed(692, _), home: none, .. }
  expect savings_at(saved_reef(tab), [(640, 1261)]) == [190_040]
  for _ in 0..3 {
    tab.click("+10 years")
    wait(4s)
    expect (tab.texts(css("tbody tr:first-child > *"))[3].to_int() else 0) > 90
  }

  expect text_of(tab, ".year") == "Year 55"
  fan = tab.texts(css("tbody tr:first-child > *"))
  expect fan[0] == "Sea fan 1" and (fan[3].to_int() else 0) > 100
}

test "a skip withdraws a cut's Undo at once, and both colonies grow on from the cut" {
  set_time_limit(120s)
  tab = open_page(window: laptop, tool: "Prune")
  click_at(tab, drawn(2423, 1081))
  expect tab.is_visible("Undo")
  tab.click("+10 years")
  expect text_of(tab, ".year") == "Year 25" and not tab.is_visible("Undo")
  wait(4s)
  expect text_of(tab, ".year") == "Year 35" and names(tab) == "Sea fan 1|Sea whip 1"
  expect text_of(tab, "tbody tr > :nth-child(4)") == "681|193"
}

test "a new seabed keeps the tool, and forgets the current, the cuts and the names" {
  set_time_limit(120s)
  tab = open_page(window: laptop, tool: "Prune")
  click_at(tab, drawn(703, 882))
  expect tab.is_visible("15 polyps cut away on this seabed.")
  for label in ["Westward", "New seabed", "Start over"] { tab.click(label) }

  for label in ["Prune", "To and fro"] { expect tab.attribute(label, "aria-pressed") == "true" }

  expect tab.is_visible("0 polyps cut away on this seabed.")
  tab.click("Sea fan")
  click_at(tab, Spot { x: 1150, y: 600 })
  expect names(tab) == "Sea fan 1"
}

// What a press of the mouse's button cuts, wherever it goes before it's let go.
import math { tau }
import random
import test_tabs
import test_tabs { BrowserTab, css }
import ../helpers {
  click_at, drawn, fan_foot, hover_at, hover_beside, laptop, open_page, place_of,
  save_in_another_window, text_of,
}
import ../opening
import ../space { Spot, Vector }
import ../sway

with test_tabs

const trunk = Spot { x: 640, y: 1230 }

// Returns the number that comes before "polyp" in an element's text, or 0 if there's none.
fn polyps_in(tab: BrowserTab, selector: Str) -> Int {
  text_of(tab, selector).cut_text(" polyp").0.words().list().last()?.to_int() else 0
}

fn away_from(spot: Spot, distance: Int, edit rng: random.Rng) -> Spot {
  (spot.vector() + Vector.at_angle(rng.float() * tau) * F64(distance)).spot()
}

test "a click cuts nothing that the keys have marked somewhere else, and marks its own piece" {
  set_time_limit(120s)
  tab = open_page(tool: "Prune")
  hover_at(tab, drawn(703, 882))
  tab.focus("Cut the marked piece")
  for _ in 0..5 { tab.press("down") }

  expect tab.has_text(css(".hint"), "this piece has") and not tab.has_text(css(".hint"), " 15 ")
  for polyps in ["601 polyps", "586 polyps"] {
    tab.pointer_down()
    tab.pointer_up()
    expect text_of(tab, ".polyps") == polyps
  }
}

test "a stone can be dragged while Prune is chosen, and letting go over coral cuts nothing" {
  set_time_limit(120s)
  tab = open_page(tool: "Prune")
  hover_at(tab, Spot { x: 1958, y: 1370 })
  tab.pointer_down()
  hover_at(tab, Spot { x: 1150, y: 900 })
  expect (place_of(tab, 5) - 1150).abs() <= 3
  hover_at(tab, drawn(703, 882))
  tab.pointer_up()

  // Nor does a drag that begins on the coral.
  hover_at(tab, fan_foot)
  tab.pointer_down()
  hover_at(tab, drawn(703, 882))
  tab.pointer_up()
  expect text_of(tab, ".polyps") == "601 polyps"
}

test "a press that slides away to the trunk cuts nothing, from a twig or from open water" {
  set_time_limit(120s)
  (tab, twig) = (open_page(window: laptop, tool: "Prune"), drawn(703, 882))
  for start in [twig, Spot { x: 1150, y: 600 }] {
    hover_at(tab, start)
    expect tab.has_text(css(".hint"), "has 15 polyps") == (start == twig)
    tab.pointer_down()
    hover_at(tab, trunk)
    tab.pointer_up()
    expect text_of(tab, ".polyps") == "601 polyps" and not tab.is_visible("Undo")
  }

  click_at(tab, twig)
  expect text_of(tab, ".polyps") == "586 polyps" and tab.is_visible("Undo")
}

test "a press that slips onto the next polyp keeps its mark, and cuts just that piece" {
  set_time_limit(120s)
  tab = open_page(window: laptop, tool: "Prune")
  hover_at(tab, trunk)
  expect tab.has_text(css(".hint"), "has 463 polyps")
  tab.pointer_down()
  hover_beside(tab, trunk, 0.0, 5.0)
  expect tab.has_text(css(".hint"), "has 463 polyps")
  tab.pointer_up()
  expect text_of(tab, ".polyps") == "138 polyps"
}

// The presses around the fan's foot cross between the water and a stone, both ways.
test "wherever a press goes, its mark stays, and it cuts that piece just if it never strayed" {
  set_time_limit(300s)
  (tab, sea) = (open_page(tool: "Prune"), opening.first_sea())
  places = sea.reef.coral.polyps.map(polyp => sway.position_of(sea, polyp, 0.0).spot())
  var rng = random.new(1), cuts = 0
  for press in 0..60 {
    aim = if press % 3 == 0 { fan_foot } else { places[rng.below(places.size)] }
    start = away_from(aim, rng.below(45), edit rng)
    hover_at(tab, start)
    marked = polyps_in(tab, ".hint")
    tab.pointer_down()
    var has_strayed = false
    for _ in 0..rng.below(4) {
      distance = [0, 8, 16, 25, 27, 300][rng.below(6)]
      hover_at(tab, away_from(start, distance, edit rng))
      if distance > 26 { has_strayed = true }
      expect polyps_in(tab, ".hint") == marked
    }

    tab.pointer_up()
    lost = 601 - polyps_in(tab, ".polyps")
    expect lost == if has_strayed { 0 } else { marked }
    if lost > 0 {
      cuts += 1
      tab.click("Undo")
    }
  }

  expect 15 <= cuts <= 45
}

test "a press cuts no other piece if its own goes, or the keys aim elsewhere, before it's let go" {
  set_time_limit(120s)
  tab = open_page(tool: "Prune")
  hover_at(tab, drawn(703, 882))
  tab.pointer_down()
  (upset, left) = each(("enter", 586), ("down", 601), ("another window", 601))
  if upset == "another window" {
    save_in_another_window(tab, opening.first_sea().reef)
  } else {
    tab.press(upset)
  }

  tab.pointer_up()
  expect polyps_in(tab, ".polyps") == left
}

test "neither a right click nor a press that's let go over a button cuts, and the next click does" {
  set_time_limit(120s)
  tab = open_page(window: laptop, tool: "Prune")
  hover_at(tab, drawn(703, 882))
  tab.right_click(css(".scene"))
  expect text_of(tab, ".polyps") == "601 polyps"
  tab.pointer_down()
  tab.point_at("Flow", 20.0, 20.0)
  tab.pointer_up()
  expect text_of(tab, ".polyps") == "601 polyps"
  expect tab.attribute("Natural", "aria-pressed") == "true"
  click_at(tab, drawn(2423, 1081))
  expect text_of(tab, ".polyps") == "593 polyps"
}

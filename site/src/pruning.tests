// The Prune tool on the page.
import math { tau }
import random
import test_tabs
import test_tabs { BrowserTab, TestColor, css, wait }
import ./helpers {
  click_at, color_at, drawn, force_save, hint_of, hover_at, hover_beside, is_gold, is_water, laptop,
  open_page, phone, pixels_of, place_of, polyp_at, save_in_another_window, saved_reef, steer_to,
  stone_stays, tap_at, text_of,
}
import ./opening
import ./reef { Reef }
import ./sea { Sea }
import ./space { Spot, Vector }
import ./stars { Star }
import ./sway
import ./census
import ./branches

with test_tabs

// Returns how many polyps are on the same branch as this one.
fn branch_length(reef: Reef, x: Int, y: Int) -> Int {
  branch = reef.coral.polyps[polyp_at(reef, x, y)].branch
  reef.coral.polyps.count(polyp => polyp.branch == branch)
}

fn is_home_of(star: Star, reef: Reef, x: Int, y: Int) -> Bool {
  star.lives_on(reef.coral.polyps[polyp_at(reef, x, y)].branch)
}

// Returns the savings of the polyps at these places.
fn savings_at(reef: Reef, places: [(Int, Int)]) -> List<Int> {
  places.map(((x, y)) => reef.larder.savings[polyp_at(reef, x, y)])
}

// Returns what each polyp has gained since a first visit began, leaving out those that are as then.
fn gains(reef: Reef) -> List<Int> {
  first = opening.first_sea().reef
  had = reef.coral.polyps.map(it => first.larder.savings[polyp_at(first, it.spot.x, it.spot.y)])
  List.filled_by(had.size, i => reef.larder.savings[i] - had[i]).filter(gain => gain != 0)
}

fn names(tab: BrowserTab) -> Text { text_of(tab, "tbody tr > :first-child") }
fn is_white(color: TestColor) -> Bool { color.r > 240 and color.g > 240 and color.b > 240 }

test "a double click cuts the marked tip once, a star below it stays, and open water cuts nothing" {
  set_time_limit(120s)
  tab = open_page(tool: "Prune")
  hover_at(tab, drawn(2423, 1081))
  expect hint_of(tab)
    == "Sea whip 1: this piece has 8 polyps. It would pass on 12.4 flakes' worth of food. "
      + "No star would lose its home."
  expect tab.is_visible("0 polyps cut away on this seabed.")
  tab.double_click(css(".scene"))
  expect text_of(tab, ".polyps") == "593 polyps" and tab.is_visible("Cut 8 polyps from Sea whip 1.")
  reef = saved_reef(tab)
  expect branch_length(reef, 2422, 1129) == 21
  expect reef.stars[1].is_at_home() and reef.stars[1].home?.perch == polyp_at(reef, 2422, 1129)
  expect tab.is_visible("8 polyps cut away on this seabed.") and tab.texts(css("dd"))[0] == "1,981"
  expect tab.has_text(css(".guide"), "A cut takes one polyp and all that grew from it")
  click_at(tab, Spot { x: 1150, y: 600 })
  expect saved_reef(tab) == reef and tab.is_visible("7 larvae to settle")
  expect hint_of(tab).starts_with("Point at a polyp to mark it")
}

const whip_stem: List<(Int, Int)> = [(2423, 1097), (2424, 1113), (2422, 1129), (2420, 1145)]

test "a cut tip's savings go at once to the three polyps below it, and Undo takes them back" {
  set_time_limit(120s)
  (tab, first) = (open_page(tool: "Prune"), opening.first_sea().reef)
  click_at(tab, drawn(2423, 1081))
  reef = saved_reef(tab)
  expect savings_at(reef, whip_stem) == [6307, 6475, 6189, 1936]
  expect gains(reef) == [4132, 4132, 4132] and reef.larder.cut_away == 1
  expect reef.recent_catch
    == reef.coral.polyps.map(it => first.recent_catch[polyp_at(first, it.spot.x, it.spot.y)])
  expect reef.snow == first.snow and tab.texts(css("dd"))[0] == "1,981"
  expect tab.has_text(css(".guide"), "split equally among that colony's polyps within 5 cm")
  tab.click("Undo")
  undone = saved_reef(tab)
  expect undone == first and undone.larder.savings.size == 601 and undone.larder.cut_away == 0
  expect savings_at(undone, [(2423, 1097)]) == [2175]
}

test "food that a stump was given is passed on again when the stump is cut" {
  set_time_limit(120s)
  tab = open_page(tool: "Prune")
  click_at(tab, drawn(2423, 1081))
  hover_at(tab, drawn(2423, 1097))
  expect tab.has_text(css(".hint"), "has 1 polyp. It would pass on 6.3 flakes' worth of food.")
  click_at(tab, drawn(2423, 1097))
  reef = saved_reef(tab)
  expect savings_at(reef, whip_stem[1..]) == [8577, 8291, 4038] and reef.larder.cut_away == 2
}

test "a cut feeds the side stems around it too, and that's kept after a reload" {
  set_time_limit(120s)
  tab = open_page(tool: "Prune")
  click_at(tab, drawn(2379, 1353))
  reef = saved_reef(tab)
  expect gains(reef) == List.filled(9, 13_319) and reef.larder.cut_away == 4
  expect savings_at(reef, [(2379, 1369), (2332, 1354), (2380, 1417)]) == [13_694, 13_892, 222]
  tab.reload()
  force_save(tab)
  expect saved_reef(tab) == reef
}

test "the keyboard cuts below a star, which drops and chooses again within a month" {
  set_time_limit(120s)
  tab = open_page()
  tab.press_in("Prune", "enter")
  steer_to(tab, drawn(2406, 1209))
  expect hint_of(tab)
    == "Sea whip 1: this piece has 16 polyps. It would pass on 29.1 flakes' worth of food. "
      + "1 star would lose its home."
  tab.press("enter")
  expect text_of(tab, ".polyps") == "585 polyps"
  reef = saved_reef(tab)
  expect reef.stars[1].place == :on_seabed(2422) and reef.stars[1].home is none
  stem = census.branch_of(reef, reef.coral.polyps[polyp_at(reef, 2291, 988)].branch)
  expect stem.polyps == 22 and stem.recent_flakes.round() == 19.0

  // A month takes a third of a second.
  tab.press_in("Play", "enter")
  wait(450ms)
  tab.press_in("Pause", "enter")
  later = saved_reef(tab)
  expect later.month() == reef.month() + 1 and is_home_of(later.stars[1], later, 2291, 988)
}

test "a held key makes one cut, and the next press makes another" {
  set_time_limit(120s)
  (tab, key) = (open_page(tool: "Prune"), each("enter", "space"))
  steer_to(tab, drawn(2423, 1081))
  tab.key_down(key)
  for _ in 0..3 { tab.key_repeat(key) }

  tab.key_up(key)
  expect text_of(tab, ".polyps") == "593 polyps"
  expect hint_of(tab).starts_with("Sea whip 1: this piece has 1 polyp.")
  tab.press(key)
  expect text_of(tab, ".polyps") == "592 polyps"
}

test "a side stem is still its own branch once the main stem is cut, and after a reload" {
  set_time_limit(120s)
  tab = open_page(tool: "Prune")
  click_at(tab, drawn(2379, 1353))
  expect tab.is_visible("104 polyps cut away on this seabed.")
  (reef, logbook) = (saved_reef(tab), text_of(tab, ".logbook"))
  lengths = branches.lengths_by_branch(reef.coral)
  whip = List.filled_by(lengths.size, i => i).filter(i => reef.coral.polyps[i].species == :whip)
  expect whip.map(i => lengths[i]).filter(length => length > 0) == [4, 20, 8]
  expect lengths[polyp_at(reef, 2364, 1361)] == 8
  tab.reload()
  expect text_of(tab, ".logbook") == logbook
  hover_at(tab, Spot { x: 2364, y: 1361 })
  expect hint_of(tab).starts_with("Sea whip 1: this branch has 8 polyps")
  tab.click("+10 years")
  wait(4s)
  tab.hide()
  later = saved_reef(tab)
  stump = polyp_at(later, 2379, 1369)
  bud = later.coral.polyps[reef.coral.polyps.size..].first_where(polyp => polyp.parent == stump)
    else panic("the stump hasn't budded")
  expect bud.branch == bud.foot and bud.depth == 4
}

test "a colony that's cut gives its larva back, and no name or color is passed on" {
  set_time_limit(120s)
  tab = open_page()
  seabed = opening.bare_sea(3).reef.seabed
  feet = [1150, 200, 400, 1250, 1750, 2600, 2700].map(x => seabed.surface_at(x))
  for foot in feet { click_at(tab, Spot { ..foot, y: 600 }) }

  expect tab.is_visible("0 larvae to settle") and tab.is_disabled("Sea fan")
  colors = feet[1..].map(foot => color_at(tab, Spot { ..foot, y: foot.y - 4 }))
  tab.click("Prune")
  click_at(tab, feet[0])
  expect tab.is_visible("1 larva to settle") and tab.is_visible("Sea fan 2 has been cut away.")
  kept = "Sea fan 1|Sea whip 1|Sea fan 3|Sea fan 4|Sea fan 5|Sea fan 6|Sea fan 7|Sea fan 8"
  expect names(tab) == kept
  expect feet[1..].map(foot => color_at(tab, Spot { ..foot, y: foot.y - 4 })) == colors
  tab.click("Sea fan")
  click_at(tab, Spot { x: 1150, y: 600 })
  expect names(tab) == "{kept}|Sea fan 9" and tab.is_visible("0 larvae to settle")

  // Prune can still be put down, and the button that does it keeps the focus.
  tab.click("Prune")
  expect tab.attribute("Sea fan", "aria-pressed") == "false"
  tab.press_in("Thicket", "enter")
  expect tab.attribute("Prune", "aria-pressed") == "false" and tab.is_focused("Thicket")
}

test "the marked piece stands out in every view, and nothing else does" {
  set_time_limit(120s)
  tab = open_page(tool: "Prune")
  (inside, below) = (drawn(2422, 1129), drawn(2379, 1353))
  for view in ["Natural", "Flow", "Catch", "Age"] {
    tab.click(view)
    wait(450ms)
    expect not is_white(color_at(tab, inside))
    hover_at(tab, drawn(2406, 1209))
    wait(450ms)
    expect is_white(color_at(tab, inside)) and not is_white(color_at(tab, below))
  }
}

test "the mark stays on its polyp as the coral sways under a resting pointer" {
  set_time_limit(120s)
  tab = open_page(tool: "Prune")
  hover_at(tab, drawn(703, 882))
  tab.press_in("Play", "enter")
  wait(6s)
  tab.pointer_down()
  tab.pointer_up()
  first = opening.first_sea().reef
  left = saved_reef(tab).coral.polyps.map(polyp => polyp.spot)
  expect first.coral.polyps.count(polyp => not left.has(polyp.spot)) == 15
  expect not left.has(Spot { x: 703, y: 882 })
}

test "a mark doesn't carry over to another window's reef" {
  set_time_limit(120s)
  tab = open_page(tool: "Prune")
  hover_at(tab, drawn(703, 882))
  save_in_another_window(tab, opening.bare_sea(1).reef)
  tab.pointer_down()
  tab.pointer_up()
  expect hint_of(tab) == "There's no coral to prune. Choose a larva to settle."
  expect tab.is_visible("9 larvae to settle")
}

test "a click cuts nothing that the keys have marked somewhere else, and marks its own piece" {
  set_time_limit(120s)
  tab = open_page(tool: "Prune")
  hover_at(tab, drawn(703, 882))
  tab.focus("Cut the marked piece")
  for _ in 0..5 { tab.press("down") }

  expect tab.has_text(css(".hint"), "this piece has") and not tab.has_text(css(".hint"), " 15 ")
  for polyps in ["601 polyps", "586 polyps"] {
    tab.pointer_down()
    tab.pointer_up()
    expect text_of(tab, ".polyps") == polyps
  }
}

test "only the latest cut or larva can be undone" {
  set_time_limit(120s)
  tab = open_page()
  click_at(tab, Spot { x: 1150, y: 600 })
  tab.click("Prune")
  click_at(tab, drawn(2423, 1081))
  click_at(tab, drawn(703, 882))
  expect text_of(tab, ".polyps") == "579 polyps" and tab.count("Undo") == 1
  tab.click("Undo")
  expect text_of(tab, ".polyps") == "594 polyps" and not tab.is_visible("Undo")
  click_at(tab, drawn(703, 882))
  tab.click("Sea whip")
  click_at(tab, Spot { x: 1750, y: 600 })
  tab.click("Undo")
  expect text_of(tab, ".polyps") == "579 polyps" and not tab.is_visible("Undo")
}

// This is just inside stone 1, which the fan stands on.
const fan_foot = Spot { x: 640, y: 1268 }

test "a foot on a stone can be cut, and Undo brings back the colony, its stars and its hold" {
  set_time_limit(120s)
  tab = open_page(tool: "Prune")
  if each(false, true) { tab.focus("Cut the marked piece") }
  hover_at(tab, each(Spot { x: 640, y: 1261 }, fan_foot))
  expect hint_of(tab)
    == "Sea fan 1: this is the whole colony, of 465 polyps. No food would be passed on. "
      + "1 star would lose its home."
  tab.pointer_down()
  tab.pointer_up()
  expect text_of(tab, ".clock p") == "Year 25|136 polyps|2 brittle stars"
  expect tab.is_visible("8 larvae to settle")
  cut = saved_reef(tab)
  expect cut.larder.cut_away == 190_040 and gains(cut).is_empty()
  tab.click("Undo")
  expect text_of(tab, ".polyps") == "601 polyps" and tab.is_visible("7 larvae to settle")
  expect saved_reef(tab) == opening.first_sea().reef
  expect tab.is_visible("0 polyps cut away on this seabed.")
  tab.press_in("Stone 1", "left")
  expect place_of(tab, 1) == 644 and hint_of(tab) == stone_stays
}

test "a stone comes free with its colony, and the next fan has a new name, after a reload too" {
  set_time_limit(120s)
  tab = open_page(tool: "Prune")
  click_at(tab, fan_foot)
  expect place_of(tab, 1) == 644 and tab.is_visible("Undo")
  tab.press_in("Stone 1", "left")
  expect place_of(tab, 1) == 604 and not tab.is_visible("Undo")
  tab.click("Sea fan")
  click_at(tab, Spot { x: 1150, y: 600 })
  expect tab.is_visible("Sea fan 2 has settled.") and not tab.has_text(css(".hint"), "no room")
  hover_at(tab, Spot { x: 1750, y: 600 })
  wait(450ms)
  larva = opening.bare_sea(3).reef.seabed.surface_at(1150)
  spots = [Spot { ..larva, y: larva.y - 4 }, drawn(2379, 1369)]
  colors = spots.map(spot => color_at(tab, spot))

  // The second fan is orange where the first was red, and the first whip is gold.
  expect colors[0].g > colors[0].b + 20 and is_gold(colors[1])
  tab.reload()
  wait(450ms)
  expect names(tab) == "Sea whip 1|Sea fan 2" and spots.map(spot => color_at(tab, spot)) == colors
}

test "a fan that's cut back to its foot still holds its stone, and grows again" {
  set_time_limit(300s)
  tab = open_page(tool: "Prune")
  click_at(tab, drawn(639, 1245))
  expect text_of(tab, ".polyps") == "137 polyps" and tab.is_visible("7 larvae to settle")
  tab.press_in("Stone 1", "left")
  expect place_of(tab, 1) == 644 and hint_of(tab) == stone_stays
  expect saved_reef(tab).stars[0] is Star { place: :on_seabed(692), home: none, .. }
  expect savings_at(saved_reef(tab), [(640, 1261)]) == [190_040]
  for _ in 0..3 {
    tab.click("+10 years")
    wait(4s)
    expect (tab.texts(css("tbody tr:first-child > *"))[3].to_int() else 0) > 90
  }

  expect text_of(tab, ".year") == "Year 55"
  fan = tab.texts(css("tbody tr:first-child > *"))
  expect fan[0] == "Sea fan 1" and (fan[3].to_int() else 0) > 100
}

test "a stone can be dragged while Prune is chosen, and letting go over coral cuts nothing" {
  set_time_limit(120s)
  tab = open_page(tool: "Prune")
  hover_at(tab, Spot { x: 1958, y: 1370 })
  tab.pointer_down()
  hover_at(tab, Spot { x: 1150, y: 900 })
  expect (place_of(tab, 5) - 1150).abs() <= 3
  hover_at(tab, drawn(703, 882))
  tab.pointer_up()

  // Nor does a drag that begins on the coral.
  hover_at(tab, fan_foot)
  tab.pointer_down()
  hover_at(tab, drawn(703, 882))
  tab.pointer_up()
  expect text_of(tab, ".polyps") == "601 polyps"
}

test "a double click on a foot makes one cut, which can be undone" {
  set_time_limit(120s)
  tab = open_page(tool: "Prune")
  hover_at(tab, fan_foot)
  tab.double_click(css(".scene"))
  expect text_of(tab, ".polyps") == "136 polyps" and place_of(tab, 1) == 644
  expect tab.is_visible("Undo")
}

test "a finger's first tap marks, and a second in the same place cuts what the first marked" {
  set_time_limit(120s)
  tab = open_page(tool: "Prune")
  spot = drawn(703, 882)
  tap_at(tab, spot)
  expect hint_of(tab)
    == "Sea fan 1: this piece has 15 polyps. It would pass on 10.2 flakes' worth of food. "
      + "1 star would lose its home. Tap there again to cut it."
  expect text_of(tab, ".polyps") == "601 polyps"

  // The second may follow at once, or land nearer to the next polyp down.
  (pause, slip) = each((0ms, 0), (2s, 0), (2s, 14))
  wait(pause)
  tap_at(tab, Spot { ..spot, y: spot.y + slip })
  expect text_of(tab, ".polyps") == "586 polyps"
  reef = saved_reef(tab)
  expect reef.stars[0].place == :on_polyp(polyp_at(reef, 692, 962)) and reef.stars[0].home is none
  expect gains(reef) == List.filled(17, 598) and reef.larder.cut_away == 16

  // A third only marks the stump.
  tap_at(tab, spot)
  expect text_of(tab, ".polyps") == "586 polyps" and tab.has_text(css(".hint"), "Tap there again")
}

test "a tap somewhere else moves the mark or clears it, and cuts nothing" {
  set_time_limit(120s)
  tab = open_page(tool: "Prune")
  for elsewhere in [drawn(2423, 1081), Spot { x: 1150, y: 600 }, Spot { x: 1958, y: 1370 }] {
    tap_at(tab, drawn(703, 882))
    expect tab.has_text(css(".hint"), "15 polyps")
    tap_at(tab, elsewhere)
    expect not tab.has_text(css(".hint"), "15 polyps") and text_of(tab, ".polyps") == "601 polyps"
  }
}

test "on a phone, two taps cut a foot on a stone, even with a change of view between them" {
  set_time_limit(120s)
  tab = open_page()
  tab.resize(each(320, 360), 740)
  tab.tap("Prune")
  expect not tab.overflows_horizontally(css("html"))
  tap_at(tab, fan_foot)
  tab.tap("Catch")
  expect tab.has_text(css(".hint"), "the whole colony") and text_of(tab, ".polyps") == "601 polyps"
  tap_at(tab, fan_foot)
  expect text_of(tab, ".polyps") == "136 polyps" and place_of(tab, 1) == 644
}

test "on a phone, all of the hint shows, and the food only moves at the second tap" {
  set_time_limit(120s)
  tab = open_page(window: phone)
  tab.tap("Prune")
  tap_at(tab, drawn(703, 882))
  expect tab.has_text(css(".hint"), "has 15 polyps. It would pass on 10.2 flakes' worth of food.")
  (hint, scene) = (tab.bounding_box(css(".hint")), tab.bounding_box(css(".porthole")))
  expect hint.x >= 0.0 and hint.x + hint.width <= 360.0
  expect not tab.overflows_horizontally(css(".hint"))
  expect hint.y + hint.height <= scene.y + scene.height <= 740.0

  // It lies below the fan's foot, so it hides none of that coral.
  expect hint.y > tab.bounding_box(css(".scene")).y + pixels_of(tab, fan_foot.y)
  force_save(tab)
  expect saved_reef(tab) == opening.first_sea().reef
  tap_at(tab, drawn(703, 882))
  reef = saved_reef(tab)
  expect gains(reef) == List.filled(17, 598) and reef.larder.cut_away == 16
}

test "the hint's figure follows the piece's savings as time passes, and is what a cut passes on" {
  set_time_limit(120s)
  tab = open_page(tool: "Prune")
  hover_at(tab, drawn(703, 882))
  tab.press_in("Play", "enter")
  wait(3s)
  tab.press_in("Pause", "enter")
  (before, hint) = (saved_reef(tab), hint_of(tab))
  tab.pointer_down()
  tab.pointer_up()
  after = saved_reef(tab)
  had = after.coral.polyps.sum(it => before.larder.savings[polyp_at(before, it.spot.x, it.spot.y)])
  flakes = (F64(after.larder.savings.sum() - had) / 1000.0).to_fixed(1)
  expect hint.contains("pass on {flakes} flakes") and flakes != "10.2"
}

// Returns how much red there is at each step down from `top`.
fn reds_below(tab: BrowserTab, top: Spot) -> List<Int> {
  List
    .filled_by(16, i => color_at(tab, Spot { ..top, y: top.y + i * 6 }))
    .map(it => max(it.r - it.b, 0))
}

test "a piece is seen to sink and fade, in a pause too, and Undo puts it straight back" {
  set_time_limit(120s)
  tab = open_page(tool: "Prune")

  // There's only water below the westmost of the fan's low twigs.
  low = opening.first_sea().reef.coral.polyps.filter(polyp => polyp.spot.y > 1190)
  westmost = low.min_by(polyp => polyp.spot.x) else panic("there's no coral")
  tip = drawn(westmost.spot.x, westmost.spot.y)
  whole = reds_below(tab, tip)
  expect whole[0] > 0 and whole[4..].sum() == 0
  click_at(tab, fan_foot)
  early = reds_below(tab, tip)
  wait(400ms)
  later = reds_below(tab, tip)
  expect early[0] == 0 and 0 < later.sum() < early.sum()
  expect (later.find_where(red => red > 0) else 0) > (early.find_where(red => red > 0) else 0)
  if each(false, true) {
    tab.click("Undo")
    wait(250ms)
    expect reds_below(tab, tip) == whole
  } else {
    wait(2s)
    expect reds_below(tab, tip).sum() == 0 and is_water(color_at(tab, drawn(639, 1245)))
  }
}

const trunk = Spot { x: 640, y: 1230 }

test "a press that slides away to the trunk cuts nothing, from a twig or from open water" {
  set_time_limit(120s)
  (tab, twig) = (open_page(window: laptop, tool: "Prune"), drawn(703, 882))
  for start in [twig, Spot { x: 1150, y: 600 }] {
    hover_at(tab, start)
    expect tab.has_text(css(".hint"), "has 15 polyps") == (start == twig)
    tab.pointer_down()
    hover_at(tab, trunk)
    tab.pointer_up()
    expect text_of(tab, ".polyps") == "601 polyps" and not tab.is_visible("Undo")
  }

  click_at(tab, twig)
  expect text_of(tab, ".polyps") == "586 polyps" and tab.is_visible("Undo")
}

test "a press that slips onto the next polyp keeps its mark, and cuts just that piece" {
  set_time_limit(120s)
  tab = open_page(window: laptop, tool: "Prune")
  hover_at(tab, trunk)
  expect tab.has_text(css(".hint"), "has 463 polyps")
  tab.pointer_down()
  hover_beside(tab, trunk, 0.0, 5.0)
  expect tab.has_text(css(".hint"), "has 463 polyps")
  tab.pointer_up()
  expect text_of(tab, ".polyps") == "138 polyps"
}

// Returns the number that comes before "polyp" in an element's text, or 0 if there's none.
fn polyps_in(tab: BrowserTab, selector: Str) -> Int {
  text_of(tab, selector).cut_text(" polyp").0.words().list().last()?.to_int() else 0
}

fn away_from(spot: Spot, distance: Int, edit rng: random.Rng) -> Spot {
  (spot.vector() + Vector.at_angle(rng.float() * tau) * F64(distance)).spot()
}

// The presses around the fan's foot cross between the water and a stone, both ways.
test "wherever a press goes, its mark stays, and it cuts that piece just if it never strayed" {
  set_time_limit(300s)
  (tab, sea) = (open_page(tool: "Prune"), opening.first_sea())
  places = sea.reef.coral.polyps.map(polyp => sway.position_of(sea, polyp, 0.0).spot())
  var rng = random.new(1), cuts = 0
  for press in 0..60 {
    aim = if press % 3 == 0 { fan_foot } else { places[rng.below(places.size)] }
    start = away_from(aim, rng.below(45), edit rng)
    hover_at(tab, start)
    marked = polyps_in(tab, ".hint")
    tab.pointer_down()
    var has_strayed = false
    for _ in 0..rng.below(4) {
      distance = [0, 8, 16, 25, 27, 300][rng.below(6)]
      hover_at(tab, away_from(start, distance, edit rng))
      if distance > 26 { has_strayed = true }
      expect polyps_in(tab, ".hint") == marked
    }

    tab.pointer_up()
    lost = 601 - polyps_in(tab, ".polyps")
    expect lost == if has_strayed { 0 } else { marked }
    if lost > 0 {
      cuts += 1
      tab.click("Undo")
    }
  }

  expect 15 <= cuts <= 45
}

test "a press cuts no other piece if its own goes, or the keys aim elsewhere, before it's let go" {
  set_time_limit(120s)
  tab = open_page(tool: "Prune")
  hover_at(tab, drawn(703, 882))
  tab.pointer_down()
  (upset, left) = each(("enter", 586), ("down", 601), ("another window", 601))
  if upset == "another window" {
    save_in_another_window(tab, opening.first_sea().reef)
  } else {
    tab.press(upset)
  }

  tab.pointer_up()
  expect polyps_in(tab, ".polyps") == left
}

fn is_star(color: TestColor) -> Bool { color.g > 200 and color.b > 150 }

fn star_spot(reef: Reef, star: Size) -> Spot {
  sway.star_position(Sea(reef, :turning, 0), reef.stars[star], 0.0).spot()
}

test "a star that's cut from under an overhanging stone lands on the mud" {
  set_time_limit(120s)
  var sea = opening.first_sea()
  for _ in 0..2 { sea.cut(0) }

  sea.settle(:whip, 2500)
  while not sea.reef.stars.any(star => star.is_at_home()) { sea.advance(1) }

  for stone in [6, 2, 1] { sea.shift_stone(stone - 1, 2650) }

  star = sea.reef.stars.find_where(it => it.is_at_home()) else panic("no star is on the whip")
  (mud, top) = (Spot { x: 2500, y: 1402 }, sea.reef.seabed.surface_at(2500))
  expect sea.reef.month() / 12 == 30 and top.y < 1100
  tab = open_page(window: laptop, tool: "Prune")
  save_in_another_window(tab, sea.reef)
  click_at(tab, mud)
  expect text_of(tab, ".polyps") == "0 polyps"
  landing = star_spot(saved_reef(tab), star)
  expect landing.distance_squared(mud) <= 5 * 5
  if each(true, false) {
    tab.reload()
    wait(450ms)
    expect is_star(color_at(tab, landing)) and not is_star(color_at(tab, top))
  } else {
    tab.click("Undo")
    expect saved_reef(tab) == sea.reef
  }
}

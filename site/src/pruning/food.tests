// Where a cut piece's savings go, and what the hint says of them.
import test_tabs
import test_tabs { css, wait }
import ../helpers {
  click_at, drawn, force_save, gains, hint_of, hover_at, open_page, polyp_at, saved_reef,
  savings_at,
}
import ../opening

with test_tabs

const whip_stem: List<(Int, Int)> = [(2423, 1097), (2424, 1113), (2422, 1129), (2420, 1145)]

test "a cut tip's savings go at once to the three polyps below it, and Undo takes them back" {
  set_time_limit(120s)
  (tab, first) = (open_page(tool: "Prune"), opening.first_sea().reef)
  click_at(tab, drawn(2423, 1081))
  reef = saved_reef(tab)
  expect savings_at(reef, whip_stem) == [6307, 6475, 6189, 1936]
  expect gains(reef) == [4132, 4132, 4132] and reef.larder.cut_away == 1
  expect reef.recent_catch
    == reef.coral.polyps.map(it => first.recent_catch[polyp_at(first, it.spot.x, it.spot.y)])
  expect reef.snow == first.snow and tab.texts(css("dd"))[0] == "1,981"
  expect tab.has_text(css(".guide"), "split equally among that colony's polyps within 5 cm")
  tab.click("Undo")
  undone = saved_reef(tab)
  expect undone == first and undone.larder.savings.size == 601 and undone.larder.cut_away == 0
  expect savings_at(undone, [(2423, 1097)]) == [2175]
}

test "food that a stump was given is passed on again when the stump is cut" {
  set_time_limit(120s)
  tab = open_page(tool: "Prune")
  click_at(tab, drawn(2423, 1081))
  hover_at(tab, drawn(2423, 1097))
  expect tab.has_text(css(".hint"), "has 1 polyp. It would pass on 6.3 flakes' worth of food.")
  click_at(tab, drawn(2423, 1097))
  reef = saved_reef(tab)
  expect savings_at(reef, whip_stem[1..]) == [8577, 8291, 4038] and reef.larder.cut_away == 2
}

test "a cut feeds the side stems around it too, and that's kept after a reload" {
  set_time_limit(120s)
  tab = open_page(tool: "Prune")
  click_at(tab, drawn(2379, 1353))
  reef = saved_reef(tab)
  expect gains(reef) == List.filled(9, 13_319) and reef.larder.cut_away == 4
  expect savings_at(reef, [(2379, 1369), (2332, 1354), (2380, 1417)]) == [13_694, 13_892, 222]
  tab.reload()
  force_save(tab)
  expect saved_reef(tab) == reef
}

test "the hint's figure follows the piece's savings as time passes, and is what a cut passes on" {
  set_time_limit(120s)
  tab = open_page(tool: "Prune")
  hover_at(tab, drawn(703, 882))
  tab.press_in("Play", "enter")
  wait(3s)
  tab.press_in("Pause", "enter")
  (before, hint) = (saved_reef(tab), hint_of(tab))
  tab.pointer_down()
  tab.pointer_up()
  after = saved_reef(tab)
  had = after.coral.polyps.sum(it => before.larder.savings[polyp_at(before, it.spot.x, it.spot.y)])
  flakes = (F64(after.larder.savings.sum() - had) / 1000.0).to_fixed(1)
  expect hint.contains("pass on {flakes} flakes") and flakes != "10.2"
}

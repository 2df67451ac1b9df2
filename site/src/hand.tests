import test_tabs
import ./helpers { click_at, color_at, hint_of, is_gold, open_page }
import ./opening

with test_tabs

test "the keyboard can aim and settle a larva" {
  set_time_limit(120s)
  tab = open_page()
  tab.press_in("Settle a larva", "enter")
  expect tab.is_visible("7 larvae to settle")
  expect hint_of(tab).starts_with("Settle a sea fan here.")
  tab.press("enter")
  tab.press("left")
  tab.press("enter")
  expect tab.is_visible("5 larvae to settle")
}

test "pointing at coral lights up a branch and gives its figures, and a click settles nothing" {
  set_time_limit(120s)
  tab = open_page()
  sea = opening.first_sea()
  polyps = sea.reef.coral.polyps
  home = sea.reef.stars[1].home else panic("the star has no home")
  members = List.filled_by(polyps.size, i => i).filter(i => polyps[i].branch == home.branch)
  flakes = (F64(members.sum(i => sea.reef.recent_catch[i])) / 1000.0).to_fixed(1)
  stem = sway.position_of(sea, polyps[members[1]], 0.0).spot()
  expect is_gold(color_at(tab, stem))
  click_at(tab, sway.position_of(sea, polyps[members[members.size - 2]], 0.0).spot())
  expect hint_of(tab)
    == "Sea whip 1: this branch has {members.size} polyps, and a recent catch of {flakes} flakes. A brittle star has chosen it."
  expect color_at(tab, stem).b > 230 and tab.is_visible("7 larvae to settle")
}

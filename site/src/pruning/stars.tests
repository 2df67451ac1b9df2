// What a cut does to the brittle stars.
import test_tabs
import test_tabs { TestColor, wait }
import ../census
import ../helpers {
  click_at, color_at, drawn, hint_of, hover_at, laptop, open_page, polyp_at, save_in_another_window,
  saved_reef, steer_to, text_of,
}
import ../opening
import ../reef { Reef }
import ../sea { Sea }
import ../space { Spot }
import ../stars { Star }
import ../sway

with test_tabs

fn is_home_of(star: Star, reef: Reef, x: Int, y: Int) -> Bool {
  star.lives_on(reef.coral.polyps[polyp_at(reef, x, y)].branch)
}

fn is_star(color: TestColor) -> Bool { color.g > 200 and color.b > 150 }

fn star_spot(reef: Reef, star: Size) -> Spot {
  sway.star_position(Sea(reef, :turning, 0), reef.stars[star], 0.0).spot()
}

test "the keyboard cuts below a star, which drops and chooses again within a month" {
  set_time_limit(120s)
  tab = open_page()
  tab.press_in("Prune", "enter")
  steer_to(tab, drawn(2406, 1209))
  expect hint_of(tab)
    == "Sea whip 1: this piece has 16 polyps. It would pass on 29.1 flakes' worth of food. "
      + "1 star would lose its home."
  tab.press("enter")
  expect text_of(tab, ".polyps") == "585 polyps"
  reef = saved_reef(tab)
  expect reef.stars[1].place is :on_seabed(2422, _) and reef.stars[1].home is none
  stem = census.branch_of(reef, reef.coral.polyps[polyp_at(reef, 2291, 988)].branch)
  expect stem.polyps == 22 and stem.recent_flakes.round() == 19.0

  // A month takes a third of a second.
  tab.press_in("Play", "enter")
  wait(450ms)
  tab.press_in("Pause", "enter")
  later = saved_reef(tab)
  expect later.month() == reef.month() + 1 and is_home_of(later.stars[1], later, 2291, 988)
}

test "a star that's cut from under an overhanging stone lands on the mud" {
  set_time_limit(120s)
  var sea = opening.first_sea()
  for _ in 0..2 { sea.cut(0) }

  sea.settle(:whip, 2500)
  while not sea.reef.stars.any(star => star.is_at_home()) { sea.advance(1) }

  for stone in [6, 2, 1] { sea.shift_stone(stone - 1, 2650) }

  star = sea.reef.stars.find_where(it => it.is_at_home()) else panic("no star is on the whip")
  (mud, top) = (Spot { x: 2500, y: 1402 }, sea.reef.seabed.surface_at(2500))
  expect sea.reef.month() / 12 == 30 and top.y < 1100
  tab = open_page(window: laptop, tool: "Prune")
  save_in_another_window(tab, sea.reef)
  click_at(tab, mud)
  expect text_of(tab, ".polyps") == "0 polyps"
  landing = star_spot(saved_reef(tab), star)
  expect landing.distance_squared(mud) <= 5 * 5
  if each(true, false) {
    tab.reload()
    wait(450ms)
    expect is_star(color_at(tab, landing)) and not is_star(color_at(tab, top))
  } else {
    tab.click("Undo")
    expect saved_reef(tab) == sea.reef
  }
}

test "a colony that two stars have chosen can be cut, and every star stays" {
  set_time_limit(120s)
  tab = open_page(window: laptop)
  tab.click("+10 years")
  wait(4s)
  tab.click("Prune")
  foot = drawn(2380, 1417, years_later: 10)
  hover_at(tab, foot)
  expect hint_of(tab)
    == "Sea whip 1: this is the whole colony, of 189 polyps. No food would be passed on. "
      + "2 stars would lose their homes."
  click_at(tab, foot)
  expect text_of(tab, ".clock p") == "Year 35|683 polyps|3 brittle stars"
}

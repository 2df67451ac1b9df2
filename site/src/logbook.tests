import test_tabs
import test_tabs { css }
import ./helpers { click_at, open_page }
import ./opening
import ./reef { Reef }
import ./space { Spot }

with test_tabs

// Works a row out from the polyps, in another way than the census does.
fn expected_row(reef: Reef, name: Str, foot: Size) -> List<Text> {
  polyps = reef.coral.polyps
  members = List.filled_by(polyps.size, i => i).filter(i => polyps[i].foot == foot)
  millimeters = polyps[foot].spot.y - (members.map(i => polyps[i].spot.y).min() else 0)
  tips = members.count(i => not polyps.any(polyp => polyp.parent == i))
  flakes = F64(members.sum(i => reef.recent_catch[i])) / 1000.0
  stars = reef.stars.count(star => members.any(i => star.home?.perch == i))
  height = (F64(millimeters) / 10.0).round().to_fixed(0)
  [name, "25", height, "{members.size}", "{tips}", flakes.round().to_fixed(0), "{stars}"]
}

test "the table has each colony's figures" {
  set_time_limit(120s)
  tab = open_page()
  reef = opening.first_sea().reef
  tab.click("Thicket")
  click_at(tab, Spot { x: 1150, y: 600 })
  larva: List<Text> = ["Thicket 1", "0", "0", "1", "1", "0", "0"]
  expect tab.texts(css("tbody td, tbody th"))
    == expected_row(reef, "Sea fan 1", 0) + expected_row(reef, "Sea whip 1", 1) + larva
}

test "the account of the snow adds up to all that has fallen" {
  set_time_limit(120s)
  tab = open_page()
  snow = opening.first_sea().reef.snow
  counts = [snow.caught, snow.settled, snow.departed, snow.drifting.size]
  expect tab.texts(css(".logbook dt")) == ["Caught", "Settled", "Carried away", "Still falling"]
  expect tab.texts(css(".logbook dd")) == counts.map(count => count.with_commas())
  expect tab.is_visible("What became of {counts.sum().with_commas()} flakes")
}

test "the Logbook button brings it into view" {
  set_time_limit(120s)
  tab = open_page()
  expect tab.bounding_box(css(".logbook")).y > 700.0
  tab.click("Logbook")
  expect tab.bounding_box(css(".logbook")).y < 300.0
}

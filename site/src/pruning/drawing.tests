// How a piece is drawn as it's marked, and once it has been cut.
import test_tabs
import test_tabs { BrowserTab, TestColor, wait }
import ../helpers { click_at, color_at, drawn, fan_foot, hover_at, is_water, open_page }
import ../opening
import ../space { Spot }

with test_tabs

fn is_white(color: TestColor) -> Bool { color.r > 240 and color.g > 240 and color.b > 240 }

// Returns how much red there is at each step down from `top`.
fn reds_below(tab: BrowserTab, top: Spot) -> List<Int> {
  List
    .filled_by(16, i => color_at(tab, Spot { ..top, y: top.y + i * 6 }))
    .map(it => max(it.r - it.b, 0))
}

test "the marked piece stands out in every view, and nothing else does" {
  set_time_limit(120s)
  tab = open_page(tool: "Prune")
  (inside, below) = (drawn(2422, 1129), drawn(2379, 1353))
  for view in ["Natural", "Flow", "Catch", "Age"] {
    tab.click(view)
    wait(450ms)
    expect not is_white(color_at(tab, inside))
    hover_at(tab, drawn(2406, 1209))
    wait(450ms)
    expect is_white(color_at(tab, inside)) and not is_white(color_at(tab, below))
  }
}

test "a piece is seen to sink and fade, in a pause too, and Undo puts it straight back" {
  set_time_limit(120s)
  tab = open_page(tool: "Prune")

  // There's only water below the westmost of the fan's low twigs.
  low = opening.first_sea().reef.coral.polyps.filter(polyp => polyp.spot.y > 1190)
  westmost = low.min_by(polyp => polyp.spot.x) else panic("there's no coral")
  tip = drawn(westmost.spot.x, westmost.spot.y)
  whole = reds_below(tab, tip)
  expect whole[0] > 0 and whole[4..].sum() == 0
  click_at(tab, fan_foot)
  early = reds_below(tab, tip)
  wait(400ms)
  later = reds_below(tab, tip)
  expect early[0] == 0 and 0 < later.sum() < early.sum()
  expect (later.find_where(red => red > 0) else 0) > (early.find_where(red => red > 0) else 0)
  if each(false, true) {
    tab.click("Undo")
    wait(250ms)
    expect reds_below(tab, tip) == whole
  } else {
    wait(2s)
    expect reds_below(tab, tip).sum() == 0 and is_water(color_at(tab, drawn(639, 1245)))
  }
}

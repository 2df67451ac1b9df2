import random
import test_tabs
import test_tabs { BrowserTab, css, wait }
import ./helpers {
  color_at, drawn, flow_line_stretch, hint_of, hover_at, laptop, open_page, phone, place_of,
  stone_stays,
}
import ./space { Spot }

with test_tabs

const stone_moves =
  "Drag the stone to bend the current. Piled up, stones lift a larva into faster water."

const fan_branch = "Sea fan 1: this branch has 21 polyps, and a recent catch of 11.9 flakes."
const whip_branch = "Sea whip 1: this branch has 29 polyps, and a recent catch of 26.4 flakes."

// Returns how bright a stretch of one flow line is, once it has had time to show or to fade.
fn flow_light(tab: BrowserTab) -> Int {
  wait(1200ms)
  flow_line_stretch().sum(spot => color_at(tab, spot).g)
}

// The browser tells the focused control that it has lost the focus, and then that it has it again.
fn leave_and_come_back(tab: BrowserTab, focused: Str) {
  tab.press("control")
  tab.fire_event(focused, "blur")
  tab.hide()
  tab.show()
  tab.fire_event(focused, "focus")
}

test "the hint and the flow lines go from a stone to a branch and back" {
  set_time_limit(120s)
  tab = open_page(window: laptop)
  unlit = flow_light(tab)
  tab.press_in("Settle a larva", "tab")
  expect hint_of(tab) == stone_stays and flow_light(tab) > unlit + 40
  hover_at(tab, drawn(703, 882))
  expect hint_of(tab).starts_with(fan_branch)
  expect flow_light(tab) == unlit and tab.is_focused("Stone 1")
  for _ in 0..4 { tab.press("tab") }

  expect hint_of(tab) == stone_moves
  hover_at(tab, drawn(2423, 1081))
  expect hint_of(tab).starts_with(whip_branch)
  tab.press("left")
  expect place_of(tab, 5) == 1918 and hint_of(tab) == stone_moves
}

test "coming back to the tab doesn't put the hint on a stone that was dragged" {
  set_time_limit(120s)
  tab = open_page(window: laptop)
  tab.hover("Stone 5")
  tab.pointer_down()
  hover_at(tab, Spot { x: 1900, y: 1390 })
  tab.pointer_up()
  hover_at(tab, drawn(703, 882))
  leave_and_come_back(tab, "Stone 5")
  expect hint_of(tab).starts_with(fan_branch) and tab.is_focused("Stone 5")
}

test "in any order of pointing, keys and coming back, the hint is about what was used last" {
  set_time_limit(300s)
  (tab, tool, twig) = (open_page(window: laptop), each("Sea fan", "Prune"), drawn(703, 882))
  tab.click(tool)
  on_nothing = hint_of(tab)

  // This is what pointing gives before any stone has had the focus.
  spots = [twig, Spot { x: 644, y: 1350 }, Spot { x: 1958, y: 1370 }, Spot { x: 1150, y: 600 }]
  hints = spots.map(spot => {
    hover_at(tab, spot)
    hint_of(tab)
  })

  tab.focus("Stone 1")
  var rng = random.new(4), focused = 1, pointed = 3, expected: Text = stone_stays
  for _ in 0..80 {
    match rng.below(5) {
      0 | 1 => {
        pointed = (pointed + 1 + rng.below(4)) % 5
        if spots.get(pointed) is some(spot) { hover_at(tab, spot) } else { tab.hover("Flow") }
        expected = hints.get(pointed) else on_nothing
      }
      2 | 3 => {
        // Stone 1 refuses to go left, and no stone goes up.
        step = (focused + rng.between(-1, 1)).clamp(1, 3) - focused
        tab.press(["shift+tab", if focused == 1 { "left" } else { "up" }, "tab"][step + 1])
        focused += step
        expected = if focused == 1 { stone_stays } else { stone_moves }
      }
      else => leave_and_come_back(tab, "Stone {focused}")
    }

    expect hint_of(tab) == expected and tab.is_focused("Stone {focused}")
  }
}

test "a pointer that's resting doesn't take the hint from the keys, whatever scrolls under it" {
  set_time_limit(120s)
  tab = open_page(window: phone)
  tab.hover("Stone 1")
  (control, advice) = each(("Settle a larva", "Settle a sea fan here."), ("Stone 2", stone_moves))
  tab.focus(control)
  for _ in 0..16 {
    tab.press("right")
    wait(250ms)
    expect hint_of(tab).starts_with(advice)
  }

  leave_and_come_back(tab, control)
  expect hint_of(tab).starts_with(advice)
}

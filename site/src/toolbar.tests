import test_tabs
import test_tabs { BrowserTab, becomes_true, css, wait }
import ./helpers { click_at, color_at, is_red, open_page, place_of, text_of }
import ./space { Spot }
import ./opening

with test_tabs

test "starting over asks first, and then clears everything for good" {
  set_time_limit(120s)
  tab = open_page()
  foot = opening.bare_sea(3).reef.seabed.surface_at(640)
  trunk = Spot { ..foot, y: foot.y - 12 }
  tab.click("New seabed")
  tab.click("Cancel")
  expect tab.is_visible("7 larvae to settle") and is_red(color_at(tab, trunk))
  tab.click("New seabed")
  tab.click("Start over")
  wait(450ms)
  expect text_of(tab, ".clock p") == "Year 0|0 polyps" and not is_red(color_at(tab, trunk))
  tab.reload()
  expect tab.is_visible("9 larvae to settle")
  expect tab.is_visible("Nothing lives here yet. Settle a larva to begin.")
}

test "starting over asks on a bare seabed too, and Cancel leaves the stones where they were" {
  set_time_limit(120s)
  tab = open_page()
  tab.click("New seabed")
  tab.click("Start over")
  start = place_of(tab, 5)
  tab.press_in("Stone 5", "left")
  expect place_of(tab, 5) < start
  arranged = tab.bounding_boxes(css(".stone"))
  tab.click("New seabed")
  expect tab.is_visible("Start on a bare seabed?")
  tab.click("Cancel")
  expect arranged.size == 6 and tab.bounding_boxes(css(".stone")) == arranged
  tab.click("New seabed")
  tab.click("Start over")
  expect text_of(tab, ".clock p") == "Year 0|0 polyps"
  expect tab.bounding_boxes(css(".stone")) != arranged
}

test "Undo outlasts Cancel, but not starting over" {
  set_time_limit(120s)
  tab = open_page()
  click_at(tab, Spot { x: 1150, y: 600 })
  tab.click("New seabed")
  tab.click("Cancel")
  expect tab.is_visible("Undo")
  tab.click("New seabed")
  tab.click("Start over")
  expect tab.is_visible("9 larvae to settle") and not tab.is_visible("Undo")
}

test "starting over in the middle of a skip leaves the new seabed at year 0" {
  set_time_limit(120s)
  tab = open_page()
  tab.click("+10 years")
  tab.click("New seabed")
  tab.click("Start over")
  wait(2s)
  expect text_of(tab, ".year") == "Year 0"
}

test "a picture is saved as a PNG that's named for the year" {
  set_time_limit(120s)
  tab = open_page()
  tab.click("Save a picture")
  expect becomes_true(5s, () => tab.downloads().size == 1)
  picture = tab.downloads()[0]
  expect picture.name == "marine-snow-year-25.png" and picture.body[1..4] == "PNG".bytes
}

// The buttons are found on the page, so this covers any that's added later.
test "every button in the toolbar keeps the focus when it's pressed" {
  set_time_limit(120s)
  tab = open_page()
  tab.focus("Sea fan")
  for _ in 0..tab.count(css(".toolbar button")) {
    name = tab.name_of(css(".toolbar button:focus"))
    tab.press("enter")
    if tab.is_visible("Cancel") { tab.press("escape") }
    wait(450ms)
    expect tab.is_focused(name)
    tab.press("tab")
  }
}

// A new row starts at each button that's wholly below the one before it.
fn rows_of(tab: BrowserTab) -> Int {
  boxes = tab.bounding_boxes(css(".toolbar button")).sorted_by(box => box.y.to_int_clamped())
  var rows = 1
  for i in 1..boxes.size {
    if boxes[i].y >= boxes[i - 1].y + boxes[i - 1].height { rows += 1 }
  }

  rows
}

test "on a phone, the controls take three rows and leave the rest to the scene" {
  set_time_limit(120s)
  tab = open_page(is_playing: true, has_touch_screen: true)
  for (width, height, least) in [(390, 664, 420.0), (360, 640, 400.0)] {
    tab.resize(width, height)
    expect rows_of(tab) == 3 and tab.bounding_box(css(".scene")).height >= least
  }
}

// Most of these widths are phones', where there's the least room to spare.
test "on any upright touch screen, every control is whole and in view, in three rows at most" {
  set_time_limit(300s)
  tab = open_page(is_playing: true, has_touch_screen: true)
  for width in List.filled_by(41, i => 360 + 3 * i) + List.filled_by(28, i => 500 + 20 * i) {
    height = max(640, width + 1)
    tab.resize(width, height)
    boxes = tab.bounding_boxes(css(".toolbar button"))
    expect boxes.size == 18 and rows_of(tab) <= 3
    for i, box in boxes {
      expect box.width >= 32.0 and box.height >= 32.0
      expect box.x >= 0.0 and box.x + box.width <= F64(width) and box.y + box.height <= F64(height)
      expect not boxes[..i].any(other => other.overlaps(box))
    }

    expect not tab.overflows_horizontally(css("html, .toolbar, .toolbar :is(button, legend)"))
    expect tab.texts(css(".toolbar button")).filter(label => label != "").join("|")
      == "Sea fan|Sea whip|Thicket|Prune|Natural|Flow|Catch|Age|+10 years"
  }
}

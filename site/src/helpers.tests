import test_tabs { BrowserTab, TestColor, css, open_blank_tab, wait }
import ./opening
import ./reef { Reef }
import ./space { Spot, scene_width }
import ./sway

// Sizes of window, in pixels.
pub const laptop = (1440, 860)
pub const phone = (360, 740)

// Opens the page on a first visit. Unless it's playing, time is stopped at the very start, so it
// shows `opening.first_sea()`. `tool` is the label of a button to choose.
pub fn open_page(
  is_playing: Bool = false,
  window: (Int, Int)? = none,
  has_touch_screen: Bool = false,
  tool: Str? = none,
) -> BrowserTab {
  tab = open_blank_tab()

  // Frames come slowly, so that a test doesn't wait for ones that it won't look at.
  tab.set_frame_rate(5)
  if not is_playing { tab.set_reduced_motion(true) }
  if has_touch_screen { tab.add_touch_screen() }
  tab.visit("/")
  wait(450ms)
  if window is some((width, height)) {
    tab.resize(width, height)
    wait(450ms)
  }

  if tool is some(label) { tab.click(label) }
  tab
}

pub fn polyp_at(reef: Reef, x: Int, y: Int) -> Size {
  reef.coral.polyps.find_where(polyp => polyp.spot.x == x and polyp.spot.y == y)
    else panic("there's no polyp at ({x}, {y})")
}

// Returns where a first visit draws a polyp, which is a little to one side of where it is.
pub fn drawn(x: Int, y: Int) -> Spot {
  sea = opening.first_sea()
  sway.position_of(sea, sea.reef.coral.polyps[polyp_at(sea.reef, x, y)], 0.0).spot()
}

pub fn pixels_of(tab: BrowserTab, millimeters: Int) -> F64 {
  F64(millimeters) * tab.bounding_box(css("canvas")).width / F64(scene_width)
}

pub fn color_at(tab: BrowserTab, spot: Spot) -> TestColor {
  tab.color_at(css("canvas"), pixels_of(tab, spot.x), pixels_of(tab, spot.y))
}

pub fn hover_at(tab: BrowserTab, spot: Spot) {
  tab.point_at(css(".scene"), pixels_of(tab, spot.x), pixels_of(tab, spot.y))
}

// `east` and `down` are in pixels.
pub fn hover_beside(tab: BrowserTab, spot: Spot, east: F64, down: F64) {
  tab.point_at(css(".scene"), pixels_of(tab, spot.x) + east, pixels_of(tab, spot.y) + down)
}

pub fn click_at(tab: BrowserTab, spot: Spot) {
  hover_at(tab, spot)
  tab.pointer_down()
  tab.pointer_up()
  wait(450ms)
}

pub fn steer(tab: BrowserTab, millimeters: Int, back: Str, forward: Str) {
  key = if millimeters < 0 { back } else { forward }
  for _ in 0..millimeters.abs() / 40 { tab.press(key) }

  for _ in 0..(millimeters.abs() % 40 + 2) / 5 { tab.press("shift+{key}") }
}

pub fn text_of(tab: BrowserTab, selector: Str) -> Text { tab.texts(css(selector)).join("|") }

pub fn place_of(tab: BrowserTab, stone: Int) -> Int {
  tab.attribute("Stone {stone}", "aria-valuenow")?.to_int() else panic("a stone has no place")
}

pub fn is_red(color: TestColor) -> Bool { color.r > 120 and color.r > color.g + 40 }
pub fn is_gold(color: TestColor) -> Bool { color.r > 120 and color.g > color.b + 40 }
pub fn is_gray(color: TestColor) -> Bool { color.r > 45 and color.b > color.r }
pub fn is_water(color: TestColor) -> Bool { color.r < 30 }

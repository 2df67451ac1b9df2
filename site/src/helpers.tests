// What the page's tests share: opening the page, acting on it, and reading it back.
import json { Json }
import test_tabs { BrowserTab, TestColor, css, open_blank_tab, wait }
import ./current { whole_stream }
import ./opening
import ./reef { Reef }
import ./sea { ticks_a_year }
import ./space { Spot, scene_width }
import ./sway

// Sizes of window, in pixels.
pub const laptop = (1440, 860)
pub const phone = (360, 740)

// Opens the page on a first visit. Unless it's playing, time is stopped at the very start, so it
// shows `opening.first_sea()`. `tool` is the label of a button to choose.
pub fn open_page(
  is_playing: Bool = false,
  window: (Int, Int)? = none,
  has_touch_screen: Bool = false,
  tool: Str? = none,
) -> BrowserTab {
  tab = open_blank_tab()

  // Frames come slowly, so that a test doesn't wait for ones that it won't look at.
  tab.set_frame_rate(5)
  if not is_playing { tab.set_reduced_motion(true) }
  if has_touch_screen { tab.add_touch_screen() }
  tab.visit("/")
  wait(450ms)
  if window is some((width, height)) {
    tab.resize(width, height)
    wait(450ms)
  }

  if tool is some(label) { tab.click(label) }
  tab
}

// This is just inside stone 1, which a first visit's fan stands on.
pub const fan_foot = Spot { x: 640, y: 1268 }

pub fn polyp_at(reef: Reef, x: Int, y: Int) -> Size {
  reef.coral.polyps.find_where(polyp => polyp.spot.x == x and polyp.spot.y == y)
    else panic("there's no polyp at ({x}, {y})")
}

// Returns where a first visit draws a polyp, which is a little to one side of where it is.
pub fn drawn(x: Int, y: Int, years_later: Size = 0) -> Spot {
  var sea = opening.first_sea()
  sea.advance(years_later * ticks_a_year)
  sway.position_of(sea, sea.reef.coral.polyps[polyp_at(sea.reef, x, y)], 0.0).spot()
}

// Returns a stretch of the third flow line from the bottom, where it runs over a first visit's
// stones. paint/flow.stet draws 17 lines, each 0.35 of the way up its share of the stream.
pub fn flow_line_stretch() -> List<Spot> {
  line = opening.first_sea().current.streamline(whole_stream * (2.0 + 0.35) / 17.0)
  line[36..40].map(point => point.spot())
}

pub fn pixels_of(tab: BrowserTab, millimeters: Int) -> F64 {
  F64(millimeters) * tab.bounding_box(css("canvas")).width / F64(scene_width)
}

pub type Device = mouse | finger

// `x` and `y` are in pixels from the scene's top left corner.
pub fn Device.press_at(self, tab: BrowserTab, x: F64, y: F64) {
  if self == :finger { return tab.finger_down(css(".scene"), x, y) }
  tab.point_at(css(".scene"), x, y)
  tab.pointer_down()
}

pub fn Device.slide_to(self, tab: BrowserTab, x: F64, y: F64) {
  match self {
    :mouse => tab.point_at(css(".scene"), x, y)
    :finger => tab.finger_move(css(".scene"), x, y)
  }
}

pub fn Device.let_go(self, tab: BrowserTab) {
  match self {
    :mouse => tab.pointer_up()
    :finger => tab.finger_up()
  }
}

pub fn hover_at(tab: BrowserTab, spot: Spot) {
  tab.point_at(css(".scene"), pixels_of(tab, spot.x), pixels_of(tab, spot.y))
}

// `east` and `down` are in pixels.
pub fn hover_beside(tab: BrowserTab, spot: Spot, east: F64, down: F64) {
  tab.point_at(css(".scene"), pixels_of(tab, spot.x) + east, pixels_of(tab, spot.y) + down)
}

pub fn click_at(tab: BrowserTab, spot: Spot) {
  hover_at(tab, spot)
  tab.pointer_down()
  tab.pointer_up()
  wait(450ms)
}

pub fn touch_at(tab: BrowserTab, spot: Spot) {
  tab.finger_down(css(".scene"), pixels_of(tab, spot.x), pixels_of(tab, spot.y))
}

pub fn tap_at(tab: BrowserTab, spot: Spot) {
  touch_at(tab, spot)
  tab.finger_up()
}

// Aims with the arrow keys, which start from (1200, 900) if nothing has been aimed at yet.
pub fn steer_to(tab: BrowserTab, spot: Spot) {
  tab.focus(css(".water"))
  steer(tab, spot.x - 1200, "left", "right")
  steer(tab, spot.y - 900, "up", "down")
}

fn steer(tab: BrowserTab, millimeters: Int, back: Str, forward: Str) {
  key = if millimeters < 0 { back } else { forward }
  for _ in 0..millimeters.abs() / 40 { tab.press(key) }

  for _ in 0..(millimeters.abs() % 40 + 2) / 5 { tab.press("shift+{key}") }
}

pub fn text_of(tab: BrowserTab, selector: Str) -> Text { tab.texts(css(selector)).join("|") }
pub fn hint_of(tab: BrowserTab) -> Text { text_of(tab, ".hint") }

pub const stone_stays = "Coral has taken hold on that stone, so it stays."

pub fn place_of(tab: BrowserTab, stone: Int) -> Int {
  tab.attribute("Stone {stone}", "aria-valuenow")?.to_int() else panic("a stone has no place")
}

pub fn color_at(tab: BrowserTab, spot: Spot) -> TestColor {
  tab.color_at(css("canvas"), pixels_of(tab, spot.x), pixels_of(tab, spot.y))
}

pub fn is_red(color: TestColor) -> Bool { color.r > 120 and color.r > color.g + 40 }
pub fn is_gold(color: TestColor) -> Bool { color.r > 120 and color.g > color.b + 40 }
pub fn is_gray(color: TestColor) -> Bool { color.r > 45 and color.b > color.r }
pub fn is_water(color: TestColor) -> Bool { color.r < 30 }

data Stored { reef: Reef }
Stored is Json

pub fn saved_text(tab: BrowserTab) -> Text {
  tab.stored(:local, "marine-snow") else panic("nothing was saved")
}

// The page saves just after the visitor's last change, so this waits for that, unless `at_once`.
pub fn saved_reef(tab: BrowserTab, at_once: Bool = false) -> Reef {
  if not at_once { wait(450ms) }
  json.try_decode<Stored>(saved_text(tab))?.reef else panic("what was saved can't be read")
}

// Has the page save the reef that it's showing. A change of current does that, leaves the reef as
// it is, and shows that the save is a new one.
pub fn force_save(tab: BrowserTab) {
  tab.tap("Eastward")
  wait(450ms)
  if not saved_text(tab).contains("eastward") { panic("the page didn't save") }
}

// Saves a reef as another window would, and gives the page time to follow.
pub fn save_in_another_window(tab: BrowserTab, reef: Reef) {
  tab.store(:local, "marine-snow", json.encode(Stored { reef }))
  wait(450ms)
}

// Returns the savings of the polyps at these places.
pub fn savings_at(reef: Reef, places: [(Int, Int)]) -> List<Int> {
  places.map(((x, y)) => reef.larder.savings[polyp_at(reef, x, y)])
}

// Returns what each polyp has gained since a first visit began, leaving out those that are as then.
pub fn gains(reef: Reef) -> List<Int> {
  first = opening.first_sea().reef
  had = reef.coral.polyps.map(it => first.larder.savings[polyp_at(first, it.spot.x, it.spot.y)])
  List.filled_by(had.size, i => reef.larder.savings[i] - had[i]).filter(gain => gain != 0)
}

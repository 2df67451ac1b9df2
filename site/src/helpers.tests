import test_tabs { BrowserTab, TestColor, css, open_blank_tab, wait }
import ./space { Spot, scene_width }

// Frames come once a tick, so that a test doesn't wait for ones that it won't look at.
pub fn open_page() -> BrowserTab {
  tab = open_blank_tab()
  tab.set_frame_rate(15)
  tab.visit("/")
  wait(200ms)
  tab
}

pub fn pixels_of(tab: BrowserTab, millimeters: Int) -> F64 {
  F64(millimeters) * tab.bounding_box(css("canvas")).width / F64(scene_width)
}

pub fn color_at(tab: BrowserTab, spot: Spot) -> TestColor {
  tab.color_at(css("canvas"), pixels_of(tab, spot.x), pixels_of(tab, spot.y))
}

pub fn is_red(color: TestColor) -> Bool { color.r > 120 and color.r > color.g + 40 }
pub fn is_gold(color: TestColor) -> Bool { color.r > 120 and color.g > color.b + 40 }
pub fn is_gray(color: TestColor) -> Bool { color.r > 45 and color.b > color.r }
pub fn is_water(color: TestColor) -> Bool { color.r < 30 }

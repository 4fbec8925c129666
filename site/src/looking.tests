// Helpers for tests that look at the page's picture and its colors.
import colors
import shading { Vec2, vec2 }
import test_tabs { BrowserTab, TestColor, wait }
import ./life/layout { Kind, Layout }
import ./life/plan { Room }
import ./page/lens { Lens }
import ./rules/trades { Trade }
import ./visiting { canvas, whole_house }

pub fn draw(tab: BrowserTab) {
  tab.set_gpu_drawing(true)
  wait(300ms)
  tab.set_gpu_drawing(false)
}

pub fn color_at(tab: BrowserTab, through: Lens, at: Vec2) -> TestColor {
  pixel = through.to_window(at)
  tab.color_at(canvas, F64(pixel.x), F64(pixel.y))
}

// A grid of colors from a rectangle of the house.
pub fn colors_in(tab: BrowserTab, through: Lens, from: Vec2, to: Vec2) -> List<TestColor> {
  List.filled_by(
    240,
    k => color_at(tab, through, from + (to - from) * vec2(F32(k) / 240, F32(k * 5 % 12) / 11)),
  )
}

pub fn colors_on_floor(tab: BrowserTab, through: Lens, room: Room) -> List<TestColor> {
  colors_in(tab, through, room.on_floor(14, 0.25), room.on_floor(room.width() - 14, 0.85))
}

pub fn colors_above(
  tab: BrowserTab,
  room: Room,
  kind: Kind,
  low: F32,
  high: F32,
) -> List<TestColor> {
  fixture = Layout().find(room, kind)
  half = fixture.width * 0.3
  colors_in(tab, whole_house(tab), fixture.foot - vec2(half, high), fixture.foot + vec2(half, -low))
}

pub fn is_green(color: TestColor) -> Bool { color.g > 140 and color.g > max(color.r, color.b) + 45 }

pub fn is_red(color: TestColor) -> Bool { color.r > 170 and color.r > max(color.g, color.b) + 80 }

pub fn is_threadbare(color: TestColor) -> Bool {
  70 < color.r < 160 and color.b < color.g < color.r
}

pub fn is_pale(color: TestColor) -> Bool { min(color.r, min(color.g, color.b)) > 150 }

pub fn is_flame(color: TestColor) -> Bool { color.r > 230 and color.b < 150 }

pub fn is_sooty(color: TestColor) -> Bool { max(color.r, max(color.g, color.b)) < 34 }

pub fn is_white(color: TestColor) -> Bool { min(color.r, min(color.g, color.b)) > 205 }

pub fn is_greenish(color: TestColor) -> Bool { color.g > max(color.r, color.b) + 20 }

// The trade that a viewer would take a color for, or none if it's too drab to tell. It goes by hue,
// and not by the code's own table of dyes: cooks are red, stokers yellow, dishwashers sky blue,
// bedmakers pink, launderers violet and sweeps green. The channels may be on any scale.
pub fn trade_by_hue(red: F32, green: F32, blue: F32) -> Trade? {
  if min(red, min(green, blue)) > max(red, max(green, blue)) * 0.6 { return none }
  if red > green > blue {
    return if green < red * 0.5 { :cooking } else { :stoking }
  }

  if blue > green > red { return :dishes }
  if red > blue > green { return :beds }
  if blue > red > green { return :laundry }
  if green > blue > red { return :sweeping }
  none
}

// The same, for a style such as "color: rgb(255, 82, 48);", or an attribute that's just a color.
pub fn trade_of_style(style: Str) -> Trade? {
  written = style.cut_text("color:").1 else style
  color = try colors.parse(written.cut(';').0.trim())
  trade_by_hue(F32(color.red()), F32(color.green()), F32(color.blue()))
}

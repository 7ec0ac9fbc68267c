// What the page tests share.
import json
import test_tabs { BrowserTab, TestColor, css, open_blank_tab }
import ./rules/garden { Garden }
import ./shapes/polygon { Point }

pub type Tint = starch | purple | red | highlight | other

// Names a pixel's color by eye, whatever the lighting has done to it.
pub fn tint_of(color: TestColor) -> Tint {
  (r, g, b) = (color.r, color.g, color.b)
  if color.a < 200 { return :other }
  if g > r + 60 { return :highlight }
  if b > g + 25 and b > r { return :purple }
  if r > g + 90 and g < 110 { return :red }
  if r > 170 and g > 130 { :starch } else { :other }
}

// Converts a point of a painting that's `width` units wide to the screen's pixels.
pub fn on_screen(tab: BrowserTab, canvas: Str, width: F64, point: Point) -> Point {
  scale = tab.bounding_box(css(canvas)).width / width
  Point { x: point.x * scale, y: point.y * scale }
}

pub fn tint_at(tab: BrowserTab, canvas: Str, width: F64, point: Point) -> Tint {
  pixel = on_screen(tab, canvas, width, point)
  tint_of(tab.color_at(css(canvas), pixel.x, pixel.y))
}

pub fn point_at(tab: BrowserTab, canvas: Str, width: F64, point: Point) {
  pixel = on_screen(tab, canvas, width, point)
  tab.point_at(css(canvas), pixel.x, pixel.y)
}

pub fn click_at(tab: BrowserTab, canvas: Str, width: F64, point: Point) {
  point_at(tab, canvas, width, point)
  tab.pointer_down()
  tab.pointer_up()
}

// Opens a garden that has been saved, so that a test knows its luck and its history.
pub fn open_garden(garden: Garden) -> BrowserTab {
  tab = open_blank_tab()
  tab.set_reduced_motion(true)
  tab.store(:local, "garden", json.encode(garden))
  tab.visit("/")
  tab
}

pub fn plant(tab: BrowserTab, names: [Str]) {
  tab.click("Garden")
  for name in names { tab.click("Plant {name}") }
}

pub fn carry_pollen(tab: BrowserTab, from: Str, to: Str) {
  tab.click("Take pollen from {from}")
  tab.click("Dust the silks of {to}")
}

// What the page tests share.
import json
import test_tabs { BrowserTab, TestColor, css, open_blank_tab }
import ./rules/cells { Cell }
import ./rules/ear { Place }
import ./rules/garden { Garden }
import ./rules/packets { Packet }
import ./shapes/cob { Camera }
import ./shapes/polygon { Point }

pub type Tint = starch | purple | red | highlight | other

// Names a pixel's color by eye, whatever the lighting has done to it.
pub fn tint_of(color: TestColor) -> Tint {
  (r, g, b) = (color.r, color.g, color.b)
  if color.a < 200 { return :other }
  if g > r + 60 { return :highlight }
  if b > g + 25 and b > r { return :purple }
  if r > g + 90 and g < 110 { return :red }
  if r > 170 and g > 130 { :starch } else { :other }
}

// Converts a point of a painting that's `width` units wide to the screen's pixels.
pub fn on_screen(tab: BrowserTab, canvas: Str, width: F64, point: Point) -> Point {
  scale = tab.bounding_box(css(canvas)).width / width
  Point { x: point.x * scale, y: point.y * scale }
}

pub fn tint_at(tab: BrowserTab, canvas: Str, width: F64, point: Point) -> Tint {
  pixel = on_screen(tab, canvas, width, point)
  tint_of(tab.color_at(css(canvas), pixel.x, pixel.y))
}

pub fn point_at(tab: BrowserTab, canvas: Str, width: F64, point: Point) {
  pixel = on_screen(tab, canvas, width, point)
  tab.point_at(css(canvas), pixel.x, pixel.y)
}

pub fn click_at(tab: BrowserTab, canvas: Str, width: F64, point: Point) {
  point_at(tab, canvas, width, point)
  tab.pointer_down()
  tab.pointer_up()
}

// Opens a garden that has been saved, so that a test knows its luck and its history.
pub fn open_garden(garden: Garden) -> BrowserTab {
  tab = open_blank_tab()
  tab.set_reduced_motion(true)
  tab.store(:local, "garden", json.encode(garden))
  tab.visit("/")
  tab
}

pub fn plant(tab: BrowserTab, names: [Str]) {
  tab.click("Garden")
  for name in names { tab.click("Plant {name}") }
}

pub fn carry_pollen(tab: BrowserTab, from: Str, to: Str) {
  tab.click("Take pollen from {from}")
  tab.click("Dust the silks of {to}")
}

// A garden in its second summer, where Sleeping Pearl was bagged and dusted by all three strangers.
pub fn after_test_cross(luck: u32) -> Garden {
  var garden = Garden(luck)
  for packet in Packet.all { expect garden.sow_packet(packet) }
  garden.bed.set_bagged(0, true)
  for from in 1..=3 { garden.bed.dust(from, 0) }
  garden.harvest()
  garden
}

// How the ear is seen once it has rolled in, with this kernel chosen.
pub fn resting_camera(chosen: Place) -> Camera {
  var camera = Camera()
  camera.approach(chosen, 1.0)
  camera
}

// A spread of ripe cells, and one cell of each patch with one of its founder's sister beside it.
pub fn telling_cells(jumps: [Cell]) -> List<Cell> {
  edges = jumps.flat_map(jump => [jump, jump ^ 1].map(cell => Int(cell) * cells.patch_size(cell)))
  (List.filled_by(114, i => 1024 + 9 * i) + edges).filter_map(cell => Cell.of(cell))
}

// The tint that a ripe cell of a purple kernel should have, by the rule itself.
pub fn tint_by_descent(cell: Cell, jumps: [Cell]) -> Tint {
  ancestors = List.filled_by(11, up => cell >> up)
  if jumps.any(jump => ancestors.has(jump)) { :purple } else { :starch }
}

// What the page tests share.
import json
import test_tabs { BrowserTab, TestColor, css, open_blank_tab }
import ./rules/cells { Cell }
import ./rules/ear { Cross, Kernel, Place }
import ./rules/garden { Garden }
import ./rules/packets { Packet }
import ./shapes/cob { Camera, Spot }
import ./shapes/polygon { Point }
import ./shapes/tissue { Tissue }
import ./specimen

pub type Tint = starch | purple | red | highlight | other

// Names a pixel's color by eye, whatever the lighting has done to it.
pub fn tint_of(color: TestColor) -> Tint {
  (r, g, b) = (color.r, color.g, color.b)
  if color.a < 200 { return :other }
  if g > r + 60 { return :highlight }
  if b > g + 25 and b > r { return :purple }
  if r > g + 90 and g < 110 { return :red }
  if r > 170 and g > 130 { :starch } else { :other }
}

// Converts a point of a painting that's `width` units wide to the screen's pixels.
pub fn on_screen(tab: BrowserTab, canvas: Str, width: F64, point: Point) -> Point {
  scale = tab.bounding_box(css(canvas)).width / width
  Point { x: point.x * scale, y: point.y * scale }
}

pub fn tint_at(tab: BrowserTab, canvas: Str, width: F64, point: Point) -> Tint {
  pixel = on_screen(tab, canvas, width, point)
  tint_of(tab.color_at(css(canvas), pixel.x, pixel.y))
}

pub fn point_at(tab: BrowserTab, canvas: Str, width: F64, point: Point) {
  pixel = on_screen(tab, canvas, width, point)
  tab.point_at(css(canvas), pixel.x, pixel.y)
}

pub fn click_at(tab: BrowserTab, canvas: Str, width: F64, point: Point) {
  point_at(tab, canvas, width, point)
  tab.pointer_down()
  tab.pointer_up()
}

// Opens a garden that has been saved, so that a test knows its luck and its history.
pub fn open_garden(garden: Garden, has_touch: Bool = false) -> BrowserTab {
  tab = open_blank_tab()
  if has_touch { tab.add_touch_screen() }
  tab.set_reduced_motion(true)
  tab.store(:local, "garden", json.encode(garden))
  tab.visit("/")
  tab
}

pub fn plant(tab: BrowserTab, names: [Str]) {
  tab.click("Garden")
  for name in names { tab.click("Plant {name}") }
}

pub fn carry_pollen(tab: BrowserTab, from: Str, to: Str) {
  tab.click("Take pollen from {from}")
  tab.click("Dust the silks of {to}")
}

pub fn progress(tab: BrowserTab) -> Text { tab.texts(css(".progress"))[0] }

// A garden in its second summer, where Sleeping Pearl was bagged and dusted by all three strangers.
pub fn after_test_cross(luck: u32) -> Garden {
  var garden = Garden(luck)
  for packet in Packet.all { expect garden.sow_packet(packet) }
  garden.bed.set_bagged(0, true)
  for from in 1..=3 { garden.bed.dust(from, 0) }
  garden.harvest()
  garden
}

// The same, with a speckled kernel saved. Whatever the luck, its ear is number 6 and it's Poppy.
pub fn with_poppy(luck: u32) -> Garden {
  var garden = after_test_cross(luck)
  expect garden.pick(garden.rack[0].id, garden.awards[0].kernel.place) == "Poppy"
  garden
}

// How the ear is seen once it has rolled in, with this kernel chosen.
pub fn resting_camera(chosen: Place) -> Camera {
  var camera = Camera()
  camera.approach(chosen, 1.0)
  camera
}

// A spread of ripe cells, and one cell of each patch with one of its founder's sister beside it.
pub fn telling_cells(jumps: [Cell]) -> List<Cell> {
  edges = jumps.flat_map(jump => [jump, jump ^ 1].map(cell => Int(cell) * cells.patch_size(cell)))
  (List.filled_by(114, i => 1024 + 9 * i) + edges).filter_map(cell => Cell.of(cell))
}

// The tint that a ripe cell of a purple kernel should have, by the rule itself.
pub fn tint_by_descent(cell: Cell, jumps: [Cell]) -> Tint {
  ancestors = List.filled_by(11, up => cell >> up)
  if jumps.any(jump => ancestors.has(jump)) { :purple } else { :starch }
}

pub fn pigment_of(kernel: Kernel) -> Tint {
  if kernel.genes.egg.purple or kernel.genes.pollen.purple { :purple } else { :red }
}

// Tells pearl, cream, butter and gold apart by how much blue they've lost.
fn yellow_dose_of(color: TestColor) -> Int {
  [80, 57, 36].count(percent => color.b * 100 < color.r * percent)
}

// The cells that the blocker has left when a kernel has this many cells. Each division adds one.
pub fn jumps_by(kernel: Kernel, cell_count: Int) -> List<Cell> {
  kernel.skin().jumps.filter(jump => jump / 2 < cell_count)
}

// Compares a painting of a kernel of `cell_count` cells with its skin and its starch, in the middle
// of each cell of one round that's all one color. `color_of` reads a point of the kernel's tissue.
// Returns how many of those cells had pigment.
fn expect_skin(
  kernel: Kernel,
  layouts: [Tissue],
  round: Int,
  cell_count: Int,
  color_of: fn(Point) -> TestColor,
) -> Int {
  jumps = jumps_by(kernel, cell_count)
  layout = layouts[specimen.of(kernel).layout()]
  var colored = 0
  for cell in 1 << round..2 << round {
    middle = layout.center(cell)
    is_in_glint = middle.x < 0.2 and middle.y < 0.0

    // On an ear, the ring round the chosen kernel covers the rims of its neighbors.
    if is_in_glint or middle.x.hypot(middle.y) > 0.55 { continue }
    if tint_by_descent(cell, jumps) != :starch {
      expect tint_of(color_of(middle)) == pigment_of(kernel)
      colored += 1
    } else if not jumps.any(jump => cells.is_descendant(jump, cell)) {
      color = color_of(middle)
      expect tint_of(color) == :starch and yellow_dose_of(color) == kernel.genes.yellow_dose()
    }
  }

  colored
}

// Where a point of a kernel's tissue is on the stage.
pub fn on_kernel(spot: Spot, inside: Point) -> Point {
  Point {
    x: spot.at.x + inside.x * spot.width / 2.0 / tissue.half_width,
    y: spot.at.y + inside.y * spot.height / 2.0,
  }
}

// Compares the nearest kernels on a painting of an ear with their own skins, and returns how many
// colored cells it saw.
pub fn expect_ear(
  tab: BrowserTab,
  canvas: Str,
  cross: Cross,
  camera: Camera,
  round: Int,
  cell_count: Int = 1024,
) -> Int {
  (kernels, layouts) = (cross.kernels(), specimen.layouts())
  scale = tab.bounding_box(css(canvas)).width / cob.stage_width
  var colored = 0
  for spot in camera.spots().filter(spot => spot.facing > 0.97 and spot.place % 20 < 16) {
    colored += expect_skin(kernels[spot.place], layouts, round, cell_count, inside => {
      point = on_kernel(spot, inside)
      tab.color_at(css(canvas), point.x * scale, point.y * scale)
    })
  }

  colored
}

// Compares a portrait with its kernel's skin, and returns how many colored cells it saw.
pub fn expect_portrait(tab: BrowserTab, canvas: Str, kernel: Kernel) -> Int {
  box = tab.bounding_box(css(canvas))
  scale = box.width / 1.8
  expect_skin(kernel, specimen.layouts(), 8, 1024, inside => {
    tab.color_at(
      css(canvas),
      box.width / 2.0 + inside.x * scale,
      box.height / 2.0 + inside.y * scale,
    )
  })
}

const first_release_bytes: [u8] = embed "golden/first-release.json"

pub fn first_release_text() -> Text { first_release_bytes.utf8_lossy() }

// The text that a release from before the stud book would have saved for this garden.
pub fn without_book(garden: Garden) -> Text {
  (before, _) = json.encode(garden).cut_text(`,"book":`)
  before.replace(`"stet_version":2,`, "") + "}"
}

// Case 4 of the stud book's ticket. Poppy fathers Barbara on itself, and Pip on a second Moonshine.
pub fn after_poppys_summer() -> Garden {
  var garden = after_test_cross(5)
  expect garden.pick(garden.rack[0].id, 8) == "Poppy"
  expect garden.sow_saved("Poppy") and garden.sow_packet(:moonshine)
  for plot in 0..2 {
    garden.bed.set_bagged(plot, true)
    garden.bed.dust(0, plot)
  }

  garden.harvest()
  expect garden.pick(garden.rack[0].id, 0) == "Barbara"
  expect garden.pick(garden.rack[1].id, 0) == "Pip"
  garden
}

pub fn pop_every_ear(edit garden: Garden) {
  for id in garden.rack.map(ear => ear.id) { garden.pop_ear(id) }
}

// Case 2 of that ticket: Poppy, Barbara and Pip of Sleeping Pearl's ear, and Maisie of Moonshine's.
pub fn with_four_saved() -> Garden {
  var garden = after_test_cross(5)
  for place in [8, 5, 4] { expect garden.pick(garden.rack[0].id, place) is not none }
  expect garden.pick(garden.rack[2].id, 2) == "Maisie"
  garden
}

pub fn open_first_release() -> BrowserTab {
  tab = open_blank_tab()
  tab.set_reduced_motion(true)
  tab.store(:local, "garden", first_release_text())
  tab.visit("/")
  tab
}

pub fn open_book(garden: Garden) -> BrowserTab {
  tab = open_garden(garden)
  tab.click("Stud book")
  tab
}

pub fn open_entry(tab: BrowserTab, title: Str) {
  if tab.is_visible("All entries") { tab.click("All entries") }
  tab.type("Search by name", title)
  tab.click(css(".entry-row b", text: title))
  expect tab.texts(css("#entry")) == [title]
}

pub fn rename(tab: BrowserTab, title: Str, typed: Str) {
  tab.click("Stud book")
  open_entry(tab, title)
  tab.click("Rename")
  tab.type("New name", typed)
  tab.press("enter")
  expect tab.texts(css("#entry")) == [typed.trim()] and not tab.is_visible(css("dialog"))
}

// Case 6 of that ticket, before its second summer: two plain kernels of a lone Miller's Gold.
pub fn with_two_plain_saved() -> Garden {
  var garden = Garden(5)
  expect garden.sow_packet(:millers_gold)
  garden.harvest()
  for place in [12, 13] { expect garden.pick(garden.rack[0].id, place) is not none }
  garden
}

// The same, once Sleeping Pearl has dusted both of them.
pub fn after_testing_both() -> Garden {
  var garden = with_two_plain_saved()
  expect garden.sow_saved("Poppy") and garden.sow_saved("Barbara")
  expect garden.sow_packet(:sleeping_pearl)
  for plot in 0..3 { garden.bed.set_bagged(plot, true) }
  for plot in 0..2 { garden.bed.dust(2, plot) }
  garden.harvest()
  garden
}

// Case 8 of that ticket. Each summer has six open plants and four saved kernels, and all of its
// ears are popped but the last of all. If `is_replanted`, those kernels are four of the next
// summer's six.
pub fn after_fifty_summers(is_replanted: Bool) -> Garden {
  var garden = Garden(5)
  for summer in 0..50 {
    pop_every_ear(edit garden)
    if is_replanted {
      for name in garden.tin.map(saved => saved.name) { expect garden.sow_saved(name) }
    }

    for plot in garden.bed.plant_count()..6 {
      expect garden.sow_packet(Packet.all[(summer + plot) % 4])
    }

    garden.harvest()
    for i in 0..4 { expect garden.pick(garden.rack[i].id, summer) is not none }
  }

  for _ in 0..5 { garden.pop_ear(garden.rack[1].id) }
  garden
}

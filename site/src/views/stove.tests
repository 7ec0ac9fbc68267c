import test_tabs { BrowserTab, becomes_true, css, open_tab, wait }
import ../helpers/gardens { after_test_cross }
import ../helpers/pixels { expect_in_pan, tint_at }
import ../helpers/presses { open_garden, take_down, walk_to }
import ./crackle { Speaker }

with test_tabs

// One kernel of the test cross has been saved, and the rest are in the pan.
fn open_stove() -> BrowserTab {
  tab = open_garden(after_test_cross(0))
  take_down(tab, "Sleeping Pearl × 3 plants")
  tab.click("Save seed")
  expect tab.is_visible("Summer 1, 280 kernels, 1 saved")
  tab.click("Pop the leftovers")
  tab
}

test "an ear that's in the pan can still be kept" {
  tab = open_stove()
  expect tab.texts(css(".count"))[0].starts_with("279 kernels are in the pan.")
  tab.click("Keep the ear")
  expect tab.count(css(".rack li")) == 5
    and tab.texts(css(".ear h2")) == ["Sleeping Pearl × 3 plants"]
}

test "the leftovers pop into a heap, and the saved kernel stays in the tin" {
  set_time_limit(120s)
  tab = open_stove()
  tab.set_reduced_motion(false)
  tab.set_frame_rate(4)
  scale = tab.bounding_box(css(".stove canvas")).width / 640.0
  expect tab.color_at(css(".stove canvas"), 300.0 * scale, 230.0 * scale).a == 0
  tab.click("Light the stove")
  expect tab.is_visible("0 of 279 popped") and tab.is_disabled("Light the stove")
  wait(8s)
  expect tab.is_visible("279 of 279 popped")
  expect tab.color_at(css(".stove canvas"), 300.0 * scale, 230.0 * scale).a == 255
  tab.click("Done")
  expect tab.is_visible("279 kernels popped so far.") and tab.count(css(".rack li")) == 4
  expect tab.texts(css(".ear h2")) == ["Miller’s Gold, open to the wind"]
  tab.click("Garden")
  tab.click("Pop Poppy")
  tab.click("Pop it")
  expect tab.is_visible("280 kernels popped so far.") and tab.count(css(".saved")) == 0
}

test "three saved kernels stay out of the pan, and the rest have popped in six seconds" {
  set_time_limit(120s)
  tab = open_garden(after_test_cross(5))
  take_down(tab, "Sleeping Pearl × 3 plants")
  for place in [8, 5, 4] {
    walk_to(tab, place)
    tab.click("Save seed")
  }

  tab.click("Pop the leftovers")
  expect tab.texts(css(".count"))[0].starts_with("277 kernels are in the pan.")
  tab.set_reduced_motion(false)
  tab.set_frame_rate(10)
  tab.click("Light the stove")
  wait(5s)
  expect tab.texts(css(".count")) != ["277 of 277 popped"]
  wait(1s)
  expect tab.texts(css(".count")) == ["277 of 277 popped"]
  for label in ["Done", "Garden"] { tab.click(label) }
  expect tab.texts(css(".saved b")) == ["Pip", "Barbara", "Poppy"]
}

test "with reduced motion, a full ear pops at once" {
  tab = open_garden(after_test_cross(5))
  take_down(tab, "Sleeping Pearl × 3 plants")
  for label in ["Pop the leftovers", "Light the stove"] { tab.click(label) }
  expect tab.texts(css(".count")) == ["280 of 280 popped"]
  expect tab.texts(css(".record")) == ["280 kernels popped so far."]
}

type QuietSpeaker {}

QuietSpeaker is Speaker {
  fn start_note(self) {}
}

test "every kernel pops, and notes are started only with Sound on" with Speaker = QuietSpeaker {} {
  set_time_limit(120s)
  tab = open_stove()
  tab.set_reduced_motion(each(false, true))
  tab.set_frame_rate(4)
  is_on = each(false, true)
  if not is_on { tab.click("Sound") }
  expect tab.is_checked("Sound") == is_on
  tab.click("Light the stove")
  wait(8s)
  expect tab.is_visible("279 of 279 popped")
  expect (Speaker.start_note.calls.size > 0) == is_on
}

test "turning Sound off silences a stove that's already popping" with Speaker = QuietSpeaker {} {
  set_time_limit(120s)
  tab = open_stove()
  tab.set_reduced_motion(false)
  tab.set_frame_rate(4)
  tab.click("Light the stove")
  expect becomes_true(8s, () => Speaker.start_note.calls.size > 0)
  tab.click("Sound")
  heard = Speaker.start_note.calls.size
  expect not tab.is_visible("279 of 279 popped")
  wait(8s)
  expect tab.is_visible("279 of 279 popped") and Speaker.start_note.calls.size == heard
}

test "leaving in the middle of the popping still counts the whole ear, once" {
  set_time_limit(120s)
  tab = open_stove()
  tab.set_reduced_motion(false)
  tab.set_frame_rate(4)
  tab.click("Light the stove")
  wait(2s)
  if each(true, false) { tab.press("escape") } else { tab.reload() }
  wait(8s)
  expect tab.is_visible("279 kernels popped so far.") and tab.count(css(".rack li")) == 4
}

test "a tab that was looking at the popped ear goes back to Gran's" {
  first = open_stove()
  second = open_tab("/")
  take_down(second, "Sleeping Pearl × 3 plants")
  second.click("Miller’s Gold")
  expect second.count(css(".tally [aria-pressed=true]")) == 1
  first.click("Light the stove")
  wait(100ms)
  expect second.texts(css(".ear h2")) == ["Gran’s last ear"]
  expect second.count(css(".tally [aria-pressed=true]")) == 0
}

test "a cold stove closes when another tab pops its ear, or saves a kernel from the pan" {
  first = open_stove()
  second = open_tab("/")
  take_down(second, "Sleeping Pearl × 3 plants")
  expect first.is_visible(css(".stove"))
  if each(true, false) {
    second.click("Pop the leftovers")
    second.click("Light the stove")
  } else {
    second.press_in(css("#ear"), "down")
    second.click("Save seed")
  }

  wait(100ms)
  expect not first.is_visible(css(".stove"))
}

test "the last three kernels of an ear are painted in the pan" {
  set_time_limit(120s)
  var garden = after_test_cross(0)
  id = garden.rack[0].id
  for kernel in garden.rack[0].cross.kernels()[..277] {
    expect garden.pick(id, kernel.place) is not none
  }

  tab = open_garden(garden)
  take_down(tab, "Sleeping Pearl × 3 plants")
  tab.click("Pop the leftovers")
  for number in 0..3 {
    at = skillet.piece_at(0.0, number, 3).at
    expect tint_at(tab, ".stove canvas", 640.0, at) != :other
  }
}

test "each kernel in the pan has its own marks, though another ear was there before" {
  set_time_limit(120s)
  var garden = after_test_cross(5)
  (id, kernels) = (garden.rack[0].id, garden.rack[0].cross.kernels())
  left = [4, 5, 8]
  for place in 0..280 {
    if not left.has(place) { expect garden.pick(id, place) is not none }
  }

  tab = open_garden(garden)
  take_down(tab, "Miller’s Gold, open to the wind")
  for label in ["Pop the leftovers", "Keep the ear"] { tab.click(label) }
  take_down(tab, "Sleeping Pearl × 3 plants")
  tab.click("Pop the leftovers")
  var colored = 0
  for number, place in left {
    colored += expect_in_pan(tab, kernels[place], skillet.piece_at(0.0, number, left.size))
  }

  expect colored > 0
}

test "Sound stays off after a reload" {
  tab = open_garden(after_test_cross(5))
  tab.click("Pop the leftovers")
  expect tab.is_checked("Sound")
  for label in ["Sound", "Keep the ear"] { tab.click(label) }
  tab.reload()
  tab.click("Pop the leftovers")
  expect not tab.is_checked("Sound")
}

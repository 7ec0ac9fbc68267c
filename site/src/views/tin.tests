import test_tabs { BrowserTab, css, open_tab, role, wait }
import ../helpers/gardens { after_test_cross }
import ../helpers/pixels { expect_portrait, resting_camera, tint_at }
import ../helpers/presses { carry_pollen, open_garden, plant, saved_garden, take_down, walk_to }
import ../rules/garden { Garden }
import ../shapes/cob

with test_tabs

fn open_test_ear() -> BrowserTab {
  tab = open_garden(after_test_cross(0))
  take_down(tab, "Sleeping Pearl × 3 plants")
  tab
}

test "Gran's kernels can't be saved" {
  tab = open_test_ear()
  expect tab.is_visible(role(:button, "Save seed"))
  take_down(tab, "Gran’s last ear")
  expect not tab.is_visible(role(:button, "Save seed"))
}

test "a saved kernel leaves the ear, and is in the tin as it looked under the lens" {
  tab = open_test_ear()
  walk_to(tab, 4)
  wait(100ms)
  socket = resting_camera(4).spot_of(4).at
  expect tint_at(tab, "#ear", cob.stage_width, socket) != :other
  looks = tab.texts(css(".kernel h2"))[0]
  father = tab.texts(css(".kernel hgroup b"))[0]
  tab.click("Save seed")
  expect tab.is_disabled("Saved") and tab.is_visible("This kernel is in the seed tin as Poppy.")
  expect tint_at(tab, "#ear", cob.stage_width, socket) == :other
  tab.click("Garden")
  expect tab.texts(css(".saved b, .saved small")) == ["Poppy", looks, "Sleeping Pearl × {father}"]
}

test "a speckled kernel that pollinates itself gives every pattern the next summer" {
  tab = open_test_ear()
  tab.click("Save seed")
  plant(tab, ["Poppy"])
  expect tab.is_disabled("Plant Poppy")
  tab.click("Pull up Poppy")
  tab.click("Plant Poppy")
  tab.click("Bag the ear of Poppy")
  carry_pollen(tab, "Poppy", "Poppy")
  tab.click("Ripen and harvest")
  expect tab.texts(css(".ear h2")) == ["Poppy × itself"]
  expect tab.texts(css(".tally td"))[2..].all(count => (count.to_int() else 0) >= 10)
  tab.click("Garden")
  expect tab.count(css(".saved")) == 0
}

test "a kernel that one tab has saved can't be saved again in another" {
  first = open_test_ear()
  second = open_tab("/")
  take_down(second, "Sleeping Pearl × 3 plants")
  first.click("Save seed")
  wait(100ms)
  expect second.is_disabled("Saved")
}

// The newest kernel in the tin, Pip, is plain, and the other two are speckled.
fn with_three_saved() -> Garden {
  var garden = after_test_cross(0)
  kernels = garden.rack[0].cross.kernels()
  speckled = kernels.filter(kernel => not kernel.skin().jumps.is_empty())
  plain = kernels.filter(kernel => kernel.skin().jumps.is_empty())
  for kernel in [speckled[0], speckled[1], plain[0]] {
    expect garden.pick(garden.rack[0].id, kernel.place) is not none
  }

  garden
}

fn colored_in_portraits(tab: BrowserTab, tin: [Saved]) -> List<Bool> {
  expect tab.texts(css(".saved b")) == tin.map(saved => Text(saved.name))
  tin.map(saved => {
    expect_portrait(tab, ".saved:has([aria-label='Plant {saved.name}']) canvas", saved.kernel) > 0
  })
}

test "each portrait in the tin is of its own kernel, even once the rows have moved up" {
  set_time_limit(120s)
  garden = with_three_saved()
  tab = open_garden(garden)
  tab.click("Garden")
  expect colored_in_portraits(tab, garden.tin) == [false, true, true]
  tab.click("Pop Pip")
  tab.click("Pop it")
  expect colored_in_portraits(tab, garden.tin[1..]) == [true, true]
}

test "the kernel that's planted from the tin is the mother of its ear" {
  garden = with_three_saved()
  chosen = garden.tin[each(0..3)]
  tab = open_garden(garden)
  plant(tab, [Str(chosen.name)])
  tab.click("Ripen and harvest")
  after = saved_garden(tab)
  expect after.rack[0].cross.mother.genes == chosen.kernel.genes
  expect after.tin == garden.tin.filter(saved => saved != chosen)
}

test "the packets stay on the screen beside ten saved kernels, and each of those can be planted" {
  var garden = after_test_cross(5)
  for place in 0..10 { expect garden.pick(garden.rack[0].id, place) is not none }
  tab = open_garden(garden)
  (width, height) = each((1280, 800), (390, 800))
  tab.resize(width, height)
  tab.click("Garden")
  for packet in Packet.all {
    button = tab.bounding_box("Plant {packet.title}")
    expect button.y >= 0.0 and button.y + button.height <= F64(height)
  }

  for name in ["Poppy", "Tansy", "Buttercup"] { tab.click("Plant {name}") }
  expect tab.texts(css(".plot h3")) == ["Poppy", "Tansy", "Buttercup"]
}

test "messages can't cover a Plant button, however the page is scrolled" {
  set_time_limit(120s)
  tab = open_test_ear()
  tab.resize(each(1280, 970, 800, 390, 320), 800)
  for _ in 0..3 {
    tab.press_in(css("#ear"), "down")
    tab.click("Save seed")
  }

  plant(tab, ["Poppy"])
  messages = tab.bounding_boxes(css(".toast"))
  buttons = tab.bounding_boxes(css(".tin [aria-label^=Plant]"))
  expect messages.size == 3 and buttons.size == 7
  for message in messages {
    expect message.x >= 0.0 and buttons.all(button => message.x + message.width < button.x)
  }
}

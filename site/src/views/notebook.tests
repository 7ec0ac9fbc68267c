import test_tabs { css }
import ../helpers/pixels { expect_portrait }
import ../helpers/presses { open_garden }
import ../rules/garden { Garden }

with test_tabs

test "each example has the doses of the activator that its caption says" {
  set_time_limit(120s)
  tab = open_garden(Garden(0))
  tab.click("Notebook")
  expect tab.texts(css(".examples figcaption"))
    == ["None", "One, from the pollen", "Two, from the ear", "Three, from both"]
  for i, (in_egg, in_pollen) in [(false, false), (false, true), (true, false), (true, true)] {
    genes = Genes {
      egg: Gamete { blocked_color: true, activator: in_egg, purple: true },
      pollen: Gamete { blocked_color: true, activator: in_pollen, yellow: true },
    }

    example = Kernel { place: 0, father: 0, genes, seed: 4 }
    colored = expect_portrait(tab, ".examples figure:nth-child({i + 1}) canvas", example)
    expect (colored > 0) == (i > 0)
  }
}

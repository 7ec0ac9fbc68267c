#!/usr/bin/env python3
"""Reads the page from the left, by where each character is drawn, with names in other scripts."""
import sys

sys.dont_write_bytecode = True
from support.chromium import open_page

# Each line of text in these elements, as it's written and as it's drawn, less spaces and marks.
LINES = r"""selector => {
    const lines = []
    for (const root of document.querySelectorAll(selector)) {
      const nodes = document.createTreeWalker(root, NodeFilter.SHOW_TEXT), range = new Range()
      for (let node; node = nodes.nextNode();) {
        let block = node.parentElement
        while (getComputedStyle(block).display == "inline") block = block.parentElement
        for (const { 0: sign, index } of node.data.matchAll(/[^\p{Z}\p{C}]/gu)) {
          range.setStart(node, index)
          range.setEnd(node, index + sign.length)
          const box = [...range.getClientRects()].find(it => it.width > 0), last = lines.at(-1)
          if (!box) continue
          if (last?.block != block || box.top > last.middle) {
            lines.push({ block, middle: box.top + box.height / 2, signs: [] })
          }
          lines.at(-1).signs.push({ sign, x: box.x + box.width / 2 })
        }
      }
    }
    const text = signs => signs.map(it => it.sign).join("")
    return lines.map(({ signs }) => [text(signs), text(signs.toSorted((a, b) => a.x - b.x))])
}"""

DAVID, SARAH = "\u05d3\u05d5\u05d3", "\u05e9\u05e8\u05d4"

# Each name as it's typed, and as it should be drawn from the left.
NAMES = [
    ("\u05e9\u05e8\u05d42!", "!2\u05d4\u05e8\u05e9"),  # Hebrew that ends in a digit and a stop
    ("\u0646\u0648\u0631\u0663", "\u0663\u0631\u0648\u0646"),  # Arabic, with its own digit
    ("Zed\u05d5\u05d6", "Zed\u05d6\u05d5"),  # Latin that ends in Hebrew
    ("\u05d0\u05d1\u2067\u05d2", "\u05d2\u05d1\u05d0"),  # an isolate that's left open
    ("\u2069\u202eXyz", "zyX"),  # an isolate's end, and an override that's left open
    ("\u05d7\u05d8\u2029\u05d9\u05db", "\u05db\u05d9\u05d8\u05d7"),  # a paragraph's end
]


def drawn(tab, selector):
    return "".join(from_the_left for _, from_the_left in tab.run(LINES, selector))


def rename(tab, old, new):
    tab.click("Stud book")
    tab.type("Search by name", old)
    tab.click("#entry-0", "Rename")
    assert tab.run("() => document.querySelector('#new-name').value") == old
    tab.type("New name", new)
    tab.click("Save name")
    tab.type("Search by name", "")
    assert new in tab.run("() => Object.values(JSON.parse(localStorage.garden).nicknames.chosen)")


def expect_in_order(tab, *presses):
    """After each press, every line is drawn as it's written, but for the inside of each name."""
    for press in presses:
        tab.click(press)
        for written, from_the_left in tab.run(LINES, "body"):
            for typed, wanted in NAMES:
                written = written.replace("".join(filter(str.isprintable, typed)), wanted)
            assert from_the_left == written, ascii((press, from_the_left, written))


def tour(tab, grown, first, second):
    """These are the names of a kernel that has been grown, and of two that are in the tin."""
    ears = [f".rack li:nth-child({position}) button" for position in [1, 2]]
    expect_in_order(tab, "Bench", *ears, "Pop the leftovers", "Keep the ear", "Ribbons", "Garden")
    expect_in_order(tab, f"Pop {first}", "Cancel")
    tab.click(*[f"{step} {name}" for name in [first, second] for step in ["Plant", "Bag the ear of"]])
    expect_in_order(tab, "Ripen and harvest", "Go back")
    expect_in_order(tab, f"Take pollen from {first}", f"Dust the silks of {second}")
    tab.click(f"Pull up {first}", f"Pull up {second}", "Stud book")
    expect_in_order(tab, *[f"#entry-{row}" for row in reversed(range(9))], "Rename")
    tab.type("New name", grown)
    expect_in_order(tab, "Save name")
    assert "already called" in tab.texts("#refusal")[0]
    tab.click("Cancel")


with open_page("--window-size=1400,1000") as tab:
    tab.play_test_cross()
    for place, given, name in [(8, "Poppy", DAVID), (5, "Barbara", SARAH)]:
        tab.click("Bench")
        tab.save_seed(place)
        rename(tab, given, name)

    tab.click("Garden", f"Plant {DAVID}", f"Plant {SARAH}", "Plant Moonshine")
    tab.click(f"Bag the ear of {DAVID}", f"Bag the ear of {SARAH}")
    for source, to in [(SARAH, DAVID), ("Moonshine", DAVID), (DAVID, SARAH)]:
        tab.carry_pollen(source, to)
    tab.click("Ripen and harvest")

    cross = f"{SARAH[::-1]}×{DAVID[::-1]}"
    for position, title in [(1, f"{DAVID[::-1]}×2plants"), (2, cross)]:
        tab.click(f".rack li:nth-child({position}) button")
        for selector in [f".rack li:nth-child({position}) span", ".ear h2"]:
            assert drawn(tab, selector) == title, ascii(drawn(tab, selector))

    tab.click("Save seed", "Garden")
    assert drawn(tab, ".saved .muted") == cross
    tab.click("Stud book")
    assert drawn(tab, "#entry-0 .muted") == cross

    # The names go round four kernels, so that each is a parent's and a child's.
    tab.click("Bench")
    tab.save_seed(19)
    names = [DAVID, SARAH, "Pip", "Maisie"]
    for turn in [4, 2, 0]:
        for i in range(4):
            new = NAMES[(turn + i) % len(NAMES)][0]
            rename(tab, names[i], new)
            names[i] = new
        tour(tab, *names[1:])

#!/usr/bin/env python3
"""Crashes the browser's graphics, and checks that the page then looks as it did."""
import sys

sys.dont_write_bytecode = True
from support.chromium import becomes_true, open_page

# These give accelerated canvases without a GPU, however often it crashes. They're slow, so the
# window is small.
FLAGS = ["--use-gl=angle", "--use-angle=swiftshader", "--enable-unsafe-swiftshader",
         "--ignore-gpu-blocklist", "--enable-gpu-rasterization", "--disable-gpu-process-crash-limit",
         "--window-size=500,400"]

# Notes each canvas that the page makes for itself and never shows, such as a sheet of sprites.
WATCH_CANVASES = """() => {
    const { getContext } = HTMLCanvasElement.prototype
    window.unseen = new Set()
    HTMLCanvasElement.prototype.getContext = function (...options) {
      if (!this.isConnected) unseen.add(this)
      return getContext.apply(this, options)
    }
}"""

# Two paintings of one picture differ a little along their edges: by up to 16 of 255, when this was
# measured. A cell that has the wrong color differs by over 100.
LOOK = """(name, keeps) => {
    const now = { words: document.querySelector("main").innerText, focus: document.activeElement.id }
    for (const [i, canvas] of document.querySelectorAll("canvas").entries()) {
      const pen = new OffscreenCanvas(canvas.width, canvas.height).getContext("2d", { willReadFrequently: true, alpha: false })
      pen.drawImage(canvas, 0, 0)
      now[`canvas ${i} ${canvas.id}`] = pen.getImageData(0, 0, canvas.width, canvas.height).data
    }
    const was = (window.looks ??= {})[name] ?? {}
    if (keeps) looks[name] = now
    const isSame = (a, b) => a === b || (a?.buffer && b?.buffer && a.every((it, i) => Math.abs(it - b[i]) <= 32))
    return Object.keys({ ...was, ...now }).filter(part => !isSame(was[part], now[part]))
}"""


def remember(tab, name):
    """Keeps the page's words, focus and pixels."""
    tab.wait_for_rack()
    tab.next_draw()
    tab.run(LOOK, name, True)


def restart_graphics(tab):
    """Returns once the browser has lost the page's canvases, and has said that they're back."""
    tab.run("""() => {
        window.isBack = false
        addEventListener("contextrestored", () => window.isBack = true, { capture: true, once: true })
    }""")
    tab.send("Browser.crashGpuProcess")
    tab.until("() => window.isBack")


def restart_unseen_last(tab):
    """A browser may hand its canvases back in any order. A real crash only tries one."""
    tab.run("""async () => {
        const shown = [...document.querySelectorAll("canvas")]
        for (const canvas of [...shown, ...unseen]) canvas.getContext("2d").reset()
        for (const group of [shown, [...unseen]]) {
          for (const canvas of group) canvas.dispatchEvent(new Event("contextrestored"))
          await new Promise(done => setTimeout(done, 100))
        }
    }""")


def expect_look(tab, name):
    """The rack's ears come back in turn, which has taken 15 seconds on a busy machine."""
    if not becomes_true(30, lambda: not tab.run(LOOK, name, False)) and (lost := tab.run(LOOK, name, False)):
        sys.exit(f"{name} didn't get back {lost}")


def expect_all_comes_back(tab, name, restart=restart_graphics):
    remember(tab, name)
    restart(tab)
    expect_look(tab, name)


with open_page(*FLAGS) as tab:
    tab.play_test_cross()
    tab.click("Turn up", "Zoom in", "Turn up")
    tab.run("() => ear.focus()")
    remember(tab, "the ripe ear")
    tab.type("Growth", "40")
    assert tab.texts(".color-count") == ["43 of 280 kernels show color"]
    expect_all_comes_back(tab, "the bench")
    tab.type("Growth", "100")
    assert tab.texts(".color-count") == ["55 of 280 kernels show color"]
    expect_look(tab, "the ripe ear")

    tab.run(WATCH_CANVASES)
    tab.click("Save seed", "Garden", "Plant Poppy", "Plant Moonshine", "Bag the ear of Poppy")
    tab.carry_pollen("Moonshine", "Poppy")
    for screen in tab.texts("[role=tab]")[1:]:
        tab.click(screen)
        expect_all_comes_back(tab, screen)

    tab.click("#entry-0", "Test my eye")
    expect_all_comes_back(tab, "an entry that's asking")
    tab.click("Bench", "Test my eye", "Pop the leftovers")
    expect_all_comes_back(tab, "the cold stove")
    expect_all_comes_back(tab, "the stove, with its sprites last,", restart_unseen_last)

    # The next ear is now on the bench, and the pan still has to get its own kernels back.
    tab.click("Light the stove")
    expect_all_comes_back(tab, "the heap of popcorn", restart_unseen_last)

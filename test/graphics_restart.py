#!/usr/bin/env python3
"""Crashes the browser's graphics, and checks that the page then looks as it did."""
import sys
import time

sys.dont_write_bytecode = True
from support.chromium import becomes_true, open_page

# These give accelerated canvases without a GPU, however often it crashes.
FLAGS = ["--use-gl=angle", "--use-angle=swiftshader", "--enable-unsafe-swiftshader",
         "--ignore-gpu-blocklist", "--enable-gpu-rasterization", "--disable-gpu-process-crash-limit"]

# Notes each canvas that the page makes for itself and never shows, such as a sheet of sprites.
WATCH_CANVASES = """() => {
    const { getContext } = HTMLCanvasElement.prototype
    window.unseen = new Set()
    HTMLCanvasElement.prototype.getContext = function (...options) {
      if (!this.isConnected) unseen.add(this)
      return getContext.apply(this, options)
    }
}"""

failures = []


def look(tab):
    """The page's words, its focus, and a digest of each canvas's pixels."""
    return tab.run("""async () => {
        const seen = { words: document.querySelector("main").innerText, focus: document.activeElement.id }
        for (const [i, canvas] of document.querySelectorAll("canvas").entries()) {
          const digest = await crypto.subtle.digest("SHA-1", new TextEncoder().encode(canvas.toDataURL()))
          seen[`canvas ${i} ${canvas.id}`] = new Uint8Array(digest).join()
        }
        return seen
    }""")


def steady_look(tab):
    """Waits until the rack's ears have had their turns, and nothing moves."""
    earlier, later = None, look(tab)
    while earlier != later:
        time.sleep(1)
        earlier, later = later, look(tab)
    return later


def restart_graphics(tab):
    """Returns once the browser has lost the page's canvases, and has said that they're back."""
    tab.run("""() => {
        window.isBack = false
        addEventListener("contextrestored", () => window.isBack = true, { capture: true, once: true })
    }""")
    tab.send("Browser.crashGpuProcess")
    tab.until("() => window.isBack")


def expect_look(tab, wanted, place):
    if not becomes_true(5, lambda: look(tab) == wanted) and (now := look(tab)) != wanted:
        failures.append(f"{place} didn't get back {[it for it in wanted if now.get(it) != wanted[it]]}")


def restart_unseen_last(tab):
    """A browser may hand its canvases back in any order. A real crash only tries one."""
    tab.run("""async () => {
        const shown = [...document.querySelectorAll("canvas")]
        for (const canvas of [...shown, ...unseen]) canvas.getContext("2d").reset()
        for (const group of [shown, [...unseen]]) {
          for (const canvas of group) canvas.dispatchEvent(new Event("contextrestored"))
          await new Promise(done => setTimeout(done, 100))
        }
    }""")


def expect_all_comes_back(tab, place, restart=restart_graphics):
    before = steady_look(tab)
    restart(tab)
    expect_look(tab, before, place)


with open_page(*FLAGS) as tab:
    tab.play_test_cross()
    tab.click("Turn up", "Zoom in", "Turn up")
    tab.run("() => ear.focus()")
    ripe = steady_look(tab)
    tab.type("Growth", "40")
    assert tab.texts(".color-count") == ["43 of 280 kernels show color"]
    expect_all_comes_back(tab, "the bench")
    tab.type("Growth", "100")
    assert tab.texts(".color-count") == ["55 of 280 kernels show color"]
    expect_look(tab, ripe, "the ripe ear")

    tab.run(WATCH_CANVASES)
    tab.click("Save seed", "Garden", "Plant Poppy", "Plant Moonshine", "Bag the ear of Poppy")
    tab.carry_pollen("Moonshine", "Poppy")
    for screen in tab.texts("[role=tab]"):
        tab.click(screen)
        expect_all_comes_back(tab, screen)

    tab.click("#entry-0", "Test my eye")
    expect_all_comes_back(tab, "an entry that's asking")
    tab.click("Bench", "Test my eye", "Pop the leftovers")
    expect_all_comes_back(tab, "the cold stove")
    expect_all_comes_back(tab, "the stove, with its sprites last,", restart_unseen_last)

sys.exit("\n".join(failures) or None)

#!/usr/bin/env python3
"""Crashes the browser's graphics, and checks that the page then looks as it did."""
import sys
import time

sys.dont_write_bytecode = True
from support.chromium import becomes_true, open_page

# These give accelerated canvases without a GPU, however often it crashes.
FLAGS = ["--use-gl=angle", "--use-angle=swiftshader", "--enable-unsafe-swiftshader",
         "--ignore-gpu-blocklist", "--enable-gpu-rasterization", "--disable-gpu-process-crash-limit"]


def look(tab):
    """The page's words, its focus, and a digest of each canvas's pixels."""
    return tab.run("""async () => {
        const seen = { words: document.querySelector("main").innerText, focus: document.activeElement.id }
        for (const [i, canvas] of document.querySelectorAll("canvas").entries()) {
          const digest = await crypto.subtle.digest("SHA-1", new TextEncoder().encode(canvas.toDataURL()))
          seen[`canvas ${i} ${canvas.id}`] = new Uint8Array(digest).join()
        }
        return seen
    }""")


def steady_look(tab):
    """Waits until the rack's ears have had their turns, and nothing moves."""
    earlier, later = None, look(tab)
    while earlier != later:
        time.sleep(1)
        earlier, later = later, look(tab)
    return later


def restart_graphics(tab):
    """Returns once the browser has lost the page's canvases, and has said that they're back."""
    tab.run("""() => {
        window.isBack = false
        addEventListener("contextrestored", () => window.isBack = true, { capture: true, once: true })
    }""")
    tab.send("Browser.crashGpuProcess")
    tab.until("() => window.isBack")


def expect_look(tab, wanted, place):
    if not becomes_true(5, lambda: look(tab) == wanted) and (now := look(tab)) != wanted:
        sys.exit(f"{place}: these didn't come back: {[it for it in wanted if now.get(it) != wanted[it]]}")


def expect_all_comes_back(tab, place):
    before = steady_look(tab)
    restart_graphics(tab)
    expect_look(tab, before, place)


with open_page(*FLAGS) as tab:
    tab.play_test_cross()
    tab.click("Turn up", "Zoom in", "Turn up")
    tab.run("() => ear.focus()")
    ripe = steady_look(tab)
    tab.type("Growth", "40")
    assert tab.texts(".color-count") == ["43 of 280 kernels show color"]
    expect_all_comes_back(tab, "the bench")
    tab.type("Growth", "100")
    assert tab.texts(".color-count") == ["55 of 280 kernels show color"]
    expect_look(tab, ripe, "the ripe ear")

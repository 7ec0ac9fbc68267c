#!/usr/bin/env python3
"""Checks that no frame of any animation does much more work than it takes to paint it.

Work is counted in steps, which are the functions and blocks of JavaScript that run. The script
hands out the frames itself, so the counts don't depend on the machine's speed.
"""
import sys

sys.dont_write_bytecode = True
from support.chromium import open_page

# When this was set, the heaviest frame to paint was at the end of an ear's replay, and took 350,000
# steps. Growing an ear's kernels took 16 million.
MOST_STEPS = 500_000

# Chromium loses count in code that it has optimized, or that it compiled for an earlier page.
FLAGS = ["--js-flags=--max-opt=1 --no-compilation-cache", "--v8-cache-options=none", "--window-size=500,400"]

# Until `releaseFrames`, the page only gets a frame from `giveFrame`, which returns whether it was
# waiting for one. They're a quarter of a second apart, which is the longest gap that the page counts.
HOLD_FRAMES = """() => {
    const request = requestAnimationFrame
    let waiting = [], now = 0
    window.requestAnimationFrame = callback => waiting.push(callback)
    window.releaseFrames = () => { window.requestAnimationFrame = request }
    window.giveFrame = async () => {
      const due = waiting.splice(0)
      now += 250
      for (const callback of due) callback(now)
      await new Promise(done => request(() => setTimeout(done)))
      return due.length > 0
    }
}"""


def steps_taken(tab):
    """How many steps the page's own script has taken since this was last asked."""
    scripts = tab.send("Profiler.takePreciseCoverage")["result"]
    return sum(block["count"] for script in scripts if script["url"]
               for function in script["functions"] for block in function["ranges"])


def set_motion(tab, preference):
    tab.send("Emulation.setEmulatedMedia", features=[{"name": "prefers-reduced-motion", "value": preference}])


def expect_light_frames(tab, name, target):
    """Presses the target, and follows the animation that it starts to its end."""
    tab.wait_for_rack()
    set_motion(tab, "no-preference")
    tab.run(HOLD_FRAMES)
    tab.press(target)
    steps_taken(tab)  # The press itself may do slow things, once.
    frames = []
    while tab.run("() => giveFrame()"):
        frames.append(steps_taken(tab))
        assert len(frames) < 100, f"{name} doesn't end"
    tab.run("() => releaseFrames()")
    set_motion(tab, "reduce")
    assert len(frames) >= 3, f"{name} had only {len(frames)} frames"
    print(f"{name}: {len(frames)} frames, of up to {max(frames):,} steps")
    if max(frames) > MOST_STEPS:
        sys.exit(f"A frame of {name} should take at most {MOST_STEPS:,} steps.")


def expect_light_popping(tab, title):
    """Pops the ear that's on the bench, whose place is then taken by the next on the rack."""
    tab.click("Pop the leftovers")
    assert tab.texts(".stove h2") == [title]
    expect_light_frames(tab, f"popping {title}", "Light the stove")
    assert tab.texts(".stove .count") == ["280 of 280 popped"]
    tab.click("Done")


with open_page(*FLAGS) as tab:
    tab.send("Profiler.enable")
    tab.send("Profiler.startPreciseCoverage", callCount=True, detailed=True)
    tab.play_test_cross()
    assert steps_taken(tab) > MOST_STEPS, "growing the harvest's kernels wasn't counted"
    harvested = tab.run("() => localStorage.garden")
    expect_light_popping(tab, "Sleeping Pearl × 3 plants")
    assert tab.texts(".record") == ["280 kernels popped so far."]
    expect_light_popping(tab, "Miller’s Gold, open to the wind")

    # The page hears this as another tab's save, which is quicker than playing the summer again.
    storage = {"storageKey": tab.run("() => location.origin + '/'"), "isLocalStorage": True}
    tab.send("DOMStorage.setDOMStorageItem", storageId=storage, key="garden", value=harvested)
    tab.until("() => document.querySelectorAll('.rack li').length == 5")
    expect_light_frames(tab, "an ear's rolling in", ".rack button")
    expect_light_frames(tab, "turning the ear", "Turn up")
    expect_light_frames(tab, "the ear's replay", "Replay the ear")
    expect_light_frames(tab, "magnifying the ear", "Zoom in")
    tab.click("Zoom in")
    expect_light_frames(tab, "turning a magnified ear", "Turn down")

    tab.save_seed(8)
    tab.click("Stud book", "#entry-0")
    expect_light_frames(tab, "an entry's replay", "Replay")
    tab.click("Garden")
    expect_light_frames(tab, "a plant's shooting up", "Plant Poppy")
    tab.click("Bag the ear of Poppy", "Take pollen from Poppy")
    expect_light_frames(tab, "the pollen's settling", "Dust the silks of Poppy")
    tab.click("Ripen and harvest")
    expect_light_popping(tab, "Poppy × itself")

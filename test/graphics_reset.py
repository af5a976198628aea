#!/usr/bin/env python3
"""After the browser resets its graphics, the whole picture comes back by itself."""
import sys
import time

sys.dont_write_bytecode = True
from support.chromium import Chromium, Tab
from support.games import game
from support.snippets import STOP_THE_CLOCK

# Only a canvas that's on the GPU is lost, so this has one that's drawn in software.
GPU = "--enable-gpu --use-gl=angle --use-angle=swiftshader --enable-unsafe-swiftshader"
GPU += " --ignore-gpu-blocklist --enable-gpu-rasterization --disable-gpu-process-crash-limit"

WATCHER = STOP_THE_CLOCK + """
// A busy machine's software GPU can take seconds over a frame. So none counts for over 0.2 s here.
let seconds = 0, lastFrame;
requestAnimationFrame(function count(frame) {
  seconds += Math.min(frame - (lastFrame ?? frame), 200) / 1000;
  lastFrame = frame;
  requestAnimationFrame(count);
});

let restorations = 0;
addEventListener("contextrestored", () => restorations += 1, true);

// Reading the page's own canvas would move it off the GPU, so this reads a copy.
function pixels() {
  const canvas = document.querySelector("canvas"), { width, height } = canvas;
  const pen = new OffscreenCanvas(width, height).getContext("2d", { willReadFrequently: true });
  pen.drawImage(canvas, 0, 0);
  return pen.getImageData(0, 0, width, height).data;
}

// The piece and the corals are red, and the sea isn't.
function redPixels() {
  const data = pixels();
  let count = 0;
  for (let at = 0; at < data.length; at += 4) if (data[at] > data[at + 1] + 45) count += 1;
  return count;
}

const pictures = {};
function pixelsUnlike(name) {
  const [earlier, later] = [pictures[name], pixels()];
  return later.filter((value, at) => Math.abs(value - earlier[at]) > 24).length;
}

// Keeps the picture, and says whether it's the same as the last time.
function hasSettled(name) {
  const isSame = name in pictures && pixelsUnlike(name) == 0;
  pictures[name] = pixels();
  return isSame;
}
"""


def reset_graphics(browser, tab):
    before = tab.run("restorations")
    browser.send("Browser.crashGpuProcess")
    assert tab.comes_true(f"restorations > {before}", 60), "the canvas wasn't lost and restored"


def open_panel(tab, name):
    tab.run(f"[...document.querySelectorAll('[role=tab]')].find(it => it.textContent == {name!r}).click()")


def expect_the_same_picture(tab, panel, story):
    deadline = tab.run("seconds") + 5
    while (unlike := tab.run(f"pixelsUnlike({panel!r})")) >= 100:
        assert tab.run("seconds") < deadline, f"{story}: {unlike} colors are unlike they were"
        time.sleep(0.1)


# Five corals, and a cauliflower coral that's halfway through round 13.
start = game("cauliflower", 20, closed=12)
round_13 = dict(kind="ruffle", number=13, round=dict(stitches=1148, increases=383), pay=1578)
start["bench"]["stage"] = dict(working=dict(quote=round_13, work_done=5_000_000))
start["bench"]["yarn_received"] += 11_480

with Chromium(*GPU.split()) as browser, Tab(browser, start, WATCHER, size=(480, 640)) as tab:
    # With reduced motion, the sea stands as still as the game.
    tab.send("Emulation.setEmulatedMedia", features=[dict(name="prefers-reduced-motion", value="reduce")])
    for panel in ["Reef", "Shop"]:
        open_panel(tab, panel)
        while not tab.run(f"hasSettled({panel!r})"):
            assert tab.comes_true(f"seconds > {tab.run('seconds') + 1}", 120), "nothing is drawn"
        assert tab.run("redPixels()") > 5000, f"there's little to lose beside the {panel} panel"

    for panel, other in [("Shop", "Reef"), ("Reef", "Shop")]:
        reset_graphics(browser, tab)
        expect_the_same_picture(tab, panel, f"after a reset at the {panel} panel")
        open_panel(tab, other)
        expect_the_same_picture(tab, other, f"on going from there to the {other} panel")

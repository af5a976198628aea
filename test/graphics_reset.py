#!/usr/bin/env python3
"""After the browser resets its graphics, the whole picture comes back by itself."""
import sys
import time

sys.dont_write_bytecode = True
from support.chromium import Chromium, Tab
from support.games import game

# Only a canvas that's on the GPU is lost, so this has one that's drawn in software.
GPU = "--enable-gpu --use-gl=angle --use-angle=swiftshader --enable-unsafe-swiftshader"
GPU += " --ignore-gpu-blocklist --enable-gpu-rasterization"

WATCHER = """
let restorations = 0;
addEventListener("contextrestored", () => restorations += 1, true);

// Reading the page's own canvas would move it off the GPU, so this reads a copy.
function pixels() {
  const canvas = document.querySelector("canvas"), { width, height } = canvas;
  const pen = new OffscreenCanvas(width, height).getContext("2d", { willReadFrequently: true });
  pen.drawImage(canvas, 0, 0);
  return pen.getImageData(0, 0, width, height).data;
}

// The piece and the corals are red, and the sea isn't.
function redPixels() {
  const data = pixels();
  let count = 0;
  for (let at = 0; at < data.length; at += 4) if (data[at] > data[at + 1] + 45) count += 1;
  return count;
}
"""


def reset_graphics(browser, tab):
    before = tab.run("restorations")
    browser.send("Browser.crashGpuProcess")
    assert tab.comes_true(f"restorations > {before}", 60), "the canvas wasn't lost and restored"


start = game("cauliflower", 20, closed=12)
with Chromium(*GPU.split()) as browser, Tab(browser, start, WATCHER, size=(480, 640)) as tab:
    tab.send("Emulation.setEmulatedMedia", features=[dict(name="prefers-reduced-motion", value="reduce")])
    time.sleep(5)
    red = tab.run("redPixels()")
    reset_graphics(browser, tab)
    assert tab.comes_true(f"redPixels() > {0.9 * red}", 5), f"{tab.run('redPixels()')} of {red} red pixels came back"

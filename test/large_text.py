#!/usr/bin/env python3
"""At any font size up to 24 px, and any width from 360, the cards and the strip hold all they have."""
import sys

sys.dont_write_bytecode = True
from support.chromium import Chromium, Tab
from support.games import game, plan

INSPECTOR = """
// The game stands still, and the sea isn't painted.
const now = Date.now(), started = performance.now();
Date.now = () => now;
performance.now = () => started;
requestAnimationFrame = () => 0;

const all = selector => [...document.querySelectorAll(selector)];
const holds = (outer, inner) => inner.left >= outer.left && inner.right <= outer.right
  && inner.top >= outer.top && inner.bottom <= outer.bottom;

function linesIn(element) {
  const walker = document.createTreeWalker(element, NodeFilter.SHOW_TEXT), lines = [];
  while (walker.nextNode()) {
    const range = new Range(), node = walker.currentNode;
    range.selectNode(node);
    for (const box of range.getClientRects()) if (node.data.trim()) lines.push({ node, box });
  }
  return lines;
}

function faults() {
  const found = [];
  for (const patch of all("#plan, .cards section")) {
    for (const { node, box } of linesIn(patch)) {
      const holder = node.parentElement.closest("button") ?? patch;
      if (!holds(holder.getBoundingClientRect(), box)) found.push(`"${node.data}" spills out`);
    }

    for (const button of patch.querySelectorAll("button")) {
      button.scrollIntoView({ block: "center", behavior: "instant" });
      const box = button.getBoundingClientRect(), x = box.left + box.width / 2;
      if (!holds(patch.getBoundingClientRect(), box)) found.push(`[${button.textContent}] spills out`);
      for (let y = box.top + 1; y < box.bottom; y += 4) {
        if (document.elementFromPoint(x, y) != button) found.push(`[${button.textContent}] is covered`);
      }
    }
  }
  return [...new Set(found)];
}
"""

GAMES = {
    "round 12 closed": game("cauliflower", closed=12, buttons=5000),
    "round 12 closed, with a plan": game("cauliflower", 0, plan(20, straight_on=True), 12, 5000),
}
FONT_SIZES = [20, 24]
WIDTHS = [360, 390, 700, 800, 1024, 1280]

failures = []
with Chromium() as browser:
    for name, start in GAMES.items():
        with Tab(browser, start, INSPECTOR) as tab:
            for font_size in FONT_SIZES:
                tab.set_font_size(font_size)
                for width in WIDTHS:
                    tab.resize(width, 900)
                    failures += [f"{name}, {font_size} px, {width} wide: {it}" for it in tab.run("faults()")]

assert not failures, f"{len(failures)} faults:\n" + "\n".join(failures)

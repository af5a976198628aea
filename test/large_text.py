#!/usr/bin/env python3
"""At any font size up to 24 px, and any width from 360, the cards and the strip hold all they have."""
import sys

sys.dont_write_bytecode = True
from support.chromium import Chromium, Tab
from support.games import game, plan
from support.snippets import STOP_THE_CLOCK

INSPECTOR = STOP_THE_CLOCK + """
// With no frames, the sea isn't painted.
requestAnimationFrame = () => 0;

const all = selector => [...document.querySelectorAll(selector)];
const holds = (outer, inner) => inner.left >= outer.left && inner.right <= outer.right
  && inner.top >= outer.top && inner.bottom <= outer.bottom;
const overlap = (a, b) => Math.min(a.right, b.right) - Math.max(a.left, b.left) > 1
  && Math.min(a.bottom, b.bottom) - Math.max(a.top, b.top) > Math.min(a.height, b.height) / 4;
const heights = () => all("#plan, .cards section").map(it => it.offsetHeight);

function linesIn(element) {
  const walker = document.createTreeWalker(element, NodeFilter.SHOW_TEXT), lines = [];
  while (walker.nextNode()) {
    const range = new Range(), node = walker.currentNode;
    range.selectNode(node);
    for (const box of range.getClientRects()) if (node.data.trim()) lines.push({ node, box });
  }
  return lines;
}

function faults() {
  const found = [];
  for (const patch of all("#plan, .cards section")) {
    const { left, right } = patch.getBoundingClientRect(), lines = linesIn(patch);
    if (left < 0 || right > document.documentElement.clientWidth) found.push(`${patch.id} is too wide`);
    for (const { node, box } of lines) {
      if (lines.some(it => it.node != node && overlap(it.box, box))) found.push(`"${node.data}" overlaps`);
      const holder = node.parentElement.closest("button") ?? patch;
      if (!holds(holder.getBoundingClientRect(), box)) found.push(`"${node.data}" spills out`);
    }

    for (const button of patch.querySelectorAll("button")) {
      button.scrollIntoView({ block: "center", behavior: "instant" });
      const box = button.getBoundingClientRect(), x = box.left + box.width / 2;
      if (!holds(patch.getBoundingClientRect(), box)) found.push(`[${button.textContent}] spills out`);
      for (let y = box.top + 1; y < box.bottom - 1; y += 4) {
        if (document.elementFromPoint(x, y) != button) found.push(`[${button.textContent}] is covered`);
      }
    }
  }

  scrollTo({ top: 0, behavior: "instant" });
  for (const { node, box } of all("#later-rounds").flatMap(linesIn)) {
    const isCovered = all(".purse, .toast").some(it => overlap(it.getBoundingClientRect(), box));
    if (isCovered || !holds(all("canvas")[0].getBoundingClientRect(), box)) found.push(`"${node.data}" is hidden`);
  }
  return [...new Set(found)];
}
"""


def finishing(start):
    start["bench"]["is_finishing"] = True
    return start


# Each has how long to skip ahead, and something that the page then has.
largest_plan, rich = plan(201, 5, straight_on=True), 10**15
GAMES = {
    "a new piece": (game("brain"), 0, "A ring of six"),
    "round 12 closed": (game("cauliflower", closed=12, buttons=5000), 0, "Buy 110 m for 220 buttons"),
    "no helper": (game("cauliflower", 0, plan(20, straight_on=True), 12, 5000), 0, "A helper is needed"),
    "no buttons": (game("trumpet", 20, largest_plan, 199), 0, "with too few buttons"),
    "a huge round": (game("brain", 20, plan(34, 5, True, True), 32, rich // 10**4), 2000, "Time by then"),
    "a full sea": (game("trumpet", 20, largest_plan, 200, rich), 2000, "The sea is full"),
    "an edging": (finishing(game("brain", 20, None, 33, rich)), 2000, "Next: the reef"),
    "an edging with a sequel": (finishing(game("trumpet", 20, largest_plan, 200, rich)), 2000, "next piece"),
    "quick rounds": (game("trumpet", 600, plan(12, 5, True, True)), 4000, "joins the reef: "),
}
FONT_SIZES = [9, 12, 16, 17, 18, 20, 22, 24]

# These are common widths, and those on each side of a change of layout, at this font size or 16 px.
WIDTHS = [360, 390, 480, 600, 700, 800, 1024, 1280, 1920]
BREAKS = [360, 680, 1000, 1180]

failures, first_heights = [], {}
with Chromium() as browser:
    for name, (start, ms, words) in GAMES.items():
        with Tab(browser, start, INSPECTOR) as tab:
            tab.run(f"skipped = {ms}")
            assert tab.comes_true(f"document.body.textContent.includes({words!r})", 10), name
            for font_size in FONT_SIZES:
                tab.set_font_size(font_size)
                breaks = [it * size // 16 + more for it in BREAKS for size in {16, font_size} for more in [0, 1]]
                for width in sorted(it for it in set(WIDTHS + breaks) if it >= 360):
                    tab.resize(width, 640)
                    faults, heights = tab.run("[faults(), heights()]")

                    # A card that changed its height would move a button from under a finger. But in the
                    # narrowest three columns, a round of billions needs more room than the usual look has.
                    may_grow = (font_size, width) == (16, 681)
                    if first_heights.setdefault((font_size, width), heights) != heights and not may_grow:
                        faults.append(f"the heights went from {first_heights[font_size, width]} to {heights}")
                    failures += [f"{name}, {font_size} px, {width} wide: {it}" for it in faults]

assert not failures, f"{len(failures)} faults:\n" + "\n".join(failures)

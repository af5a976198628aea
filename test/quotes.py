#!/usr/bin/env python3
"""Each round's quote is in a frame before the one in which it has begun, whatever comes in between.

A page test draws a frame after every step. Here the script decides when the clock moves, when the
page's timers run and when it's drawn, so that several moves can fall between two frames.
"""
import json
import random
import sys

sys.dont_write_bytecode = True
from support.chromium import Chromium, Tab
from support.games import SPACINGS, game, plan
from support.snippets import PAINT_NOTHING

DIRECTOR = PAINT_NOTHING + """
let clock = 0, lastId = 0;
const timers = new Map(), frames = new Map(), origin = 1.8e12;
Date.now = () => origin + clock;
performance.now = () => clock;
Object.defineProperty(performance, "timeOrigin", { value: origin });
setTimeout = (run, ms = 0) => (timers.set(++lastId, { run, due: clock + ms }), lastId);
clearTimeout = id => timers.delete(id);
requestAnimationFrame = run => (frames.set(++lastId, run), lastId);
cancelAnimationFrame = id => frames.delete(id);

const texts = selector => [...document.querySelectorAll(selector)].map(it => it.textContent);
const corals = () => JSON.parse(localStorage.ruffle).game.reef.corals.slice(5);
const settle = () => scheduler.postTask(() => {}, { priority: "user-visible" });
const click = async (selector, words = "") => {
  [...document.querySelectorAll(selector)].find(it => it.textContent.endsWith(words))?.click();
  await settle();
};
const seen = new Set(), unquoted = new Set();

// An edging's yarn and time depend on the round that it follows.
function look() {
  const begun = corals().map(coral => [coral.round_count, true]);
  const [heading] = texts("#this-round h2"), isEdging = heading?.startsWith("The edging");
  const edged = () => JSON.parse(localStorage.ruffle).game.bench.piece.rounds.length - 1;
  if (heading) begun.push([isEdging ? edged() : +(heading.match(/^Round (\\d+)/)?.[1] ?? 0), isEdging]);
  begun.forEach(([count, hasEdging], piece) => {
    const names = Array.from({ length: count }, (_, i) => `${piece}: round ${i + 1}`);
    if (hasEdging) names.push(`${piece}: edging after ${count}`);
    for (const name of names) if (!seen.has(name)) unquoted.add(name);
  });

  let piece = corals().length + (isEdging ? 1 : 0), round = begun.at(-1)?.[0];
  if (texts("#finishing dd").length) seen.add(`${corals().length}: edging after ${round}`);
  for (const quote of [...texts("#next-round:has(dd) h2"), ...texts("#later-rounds li")]) {
    if (/edging/i.test(quote)) seen.add(`${piece++}: edging after ${round}`);
    else seen.add(`${piece}: round ${round = +quote.match(/\\d+/)}`);
  }
}

const steps = {
  async timers() {
    for (const [id, timer] of [...timers]) {
      if (timer.due <= clock && timers.delete(id)) { timer.run(); await settle(); }
    }
  },
  async frame() {
    for (const [id, run] of [...frames]) if (frames.delete(id)) { run(clock); await settle(); }
    look();
  },
  tap: () => click("#work"),
  yarn: () => click("#buy-short"),
  buy: async () => [...document.querySelectorAll("button.ware:enabled")].at(-1)?.click(),
  finish: () => click(".choices button", "this").then(() => click(".choices button", "now")),
  keep_growing: () => click(".choices button", "Keep growing"),
  async switch_straight_on() {
    await click("#plan button", "Change…");
    await click(".planner label", "straight on");
    await click(".planner .primary");
  },
};

// A number is a wait, in which the page doesn't run.
async function direct(script) {
  for (const step of ["frame", ...script, "timers", "frame"]) {
    if (typeof step == "number") clock += step; else await steps[step]();
    await settle();
  }
  return { unquoted: [...unquoted], corals: corals().map(it => [it.pearls, it.elapsed_ms]) };
}
"""

MOVES = ["tap"] * 6 + ["yarn", "buy", "buy", "finish", "keep_growing", "switch_straight_on"]


def play(browser, name, start, script):
    with Tab(browser, start, DIRECTOR, size=(360, 640)) as tab:
        outcome = tab.run(f"direct({json.dumps(script)})")
    assert not outcome["unquoted"], f"{name}: these began unquoted: {outcome['unquoted']}"
    return outcome["corals"]


def random_script(dice):
    """Frames at most a second apart, with waits, timers and moves between them in any order."""
    script = []
    for _ in range(20):
        gap, cuts = dice.choice([17, 200, 600, 1000, 1000]), dice.randint(1, 6)
        between = [gap // cuts] * cuts + ["timers"] * dice.randint(1, 3)
        between += dice.choices(MOVES, k=dice.choice([0, 0, 1, 2, 8]))
        dice.shuffle(between)
        script += between + ["frame"]
    return script


with Chromium() as browser:
    trumpet = game("trumpet", 600, plan(87, shops=True, straight_on=True))
    for order in [["timers", "frame"], ["frame", "timers"]]:
        corals = play(browser, f"{order} every 0.6 s", trumpet, ([600] + order) * 38)
        assert corals == [[108, 22_692]], corals

    corals = play(browser, "four taps to a frame", trumpet, ([150, "tap"] * 4 + ["timers", "frame"]) * 38)
    assert corals[0][0] == 108 and corals[0][1] < 22_692, corals

    for seed in range(16):
        dice = random.Random(seed)
        chosen = plan(dice.randint(11, 30), 5, dice.random() < 0.5, dice.random() < 0.7)
        pearls, buttons = dice.choice([60, 600, 20_000]), dice.choice([0, 10**9])
        start = game(dice.choice(list(SPACINGS)), pearls, chosen, buttons=buttons)
        play(browser, f"seed {seed}", start, random_script(dice))

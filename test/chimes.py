#!/usr/bin/env python3
"""A chime plays when its round or piece ends, or never. This measures the page's output."""
import sys
import time

sys.dont_write_bytecode = True
from support.chromium import Chromium, Tab
from support.games import game, plan

# The ticket waited a minute. Three rounds are enough to pile up.
SILENT_SECONDS = float(sys.argv[1]) if sys.argv[1:] else 4

LISTENER = """
localStorage.sound = "true";
let peak = 0, context;
const notes = [], endings = [];

// Whatever goes to the speakers goes to a meter too.
const connect = AudioNode.prototype.connect;
AudioNode.prototype.connect = function (target) {
  if (target instanceof AudioDestinationNode) connect.call(this, this.context.meter);
  return connect.call(this, target);
};
AudioContext = class extends AudioContext {
  meter = new AnalyserNode(this, { fftSize: 32768 });
  constructor() {
    super();
    context = this;
    const samples = new Float32Array(32768);
    setInterval(() => {
      this.meter.getFloatTimeDomainData(samples);
      peak = samples.reduce((most, it) => Math.max(most, Math.abs(it)), peak);
    }, 100);
  }
};
const start = OscillatorNode.prototype.start;
OscillatorNode.prototype.start = function (when) {
  notes.push({ at: performance.now(), state: this.context.state });
  start.call(this, when);
};

// The page saves as each round closes.
let closed = 0;
const setItem = Storage.prototype.setItem;
Storage.prototype.setItem = function (key, text) {
  const count = key == "ruffle" ? JSON.parse(text).game.bench?.piece.rounds.length - 1 : closed;
  if (count != closed) endings.push(performance.now());
  closed = count;
  setItem.call(this, key, text);
};
CanvasRenderingContext2D.prototype.drawImage = () => {};
"""

KEYS = {"Alt": 18, "Control": 17, "Escape": 27}


def open_trumpet(browser):
    return Tab(browser, game("trumpet", 200, plan(87, shops=True)), LISTENER, size=(360, 640))


def press(tab, key):
    for kind in ["rawKeyDown", "keyUp"]:
        tab.send("Input.dispatchKeyEvent", type=kind, key=key, windowsVirtualKeyCode=KEYS[key])


def click(tab, selector):
    box = tab.run(f"document.querySelector('{selector}').getBoundingClientRect().toJSON()")
    x, y = box["x"] + box["width"] / 2, box["y"] + box["height"] / 2
    for kind in ["mousePressed", "mouseReleased"]:
        tab.send("Input.dispatchMouseEvent", type=kind, x=x, y=y, button="left", clickCount=1)


def expect_a_chime_a_round(tab, story):
    """From now, each of two rounds chimes once, and nothing has been louder than one chime."""
    assert tab.comes_true("context?.state == 'running'", 10), f"{story}: sound never began"
    tab.run("notes.length = endings.length = 0")
    assert tab.comes_true("endings.length >= 2", 20), f"{story}: no rounds closed"
    notes, endings, peak = tab.run("[notes.length, endings.length, peak]")
    assert notes == endings, f"{story}: {endings} rounds had {notes} chimes"
    assert 0.12 < peak < 0.16, f"{story}: the sound peaked at {peak:.2f}"


with Chromium("--autoplay-policy=document-user-activation-required") as browser:
    for key in KEYS:
        with open_trumpet(browser) as tab:
            press(tab, key)
            time.sleep(SILENT_SECONDS)
            assert tab.run("endings.length >= 2 && peak == 0"), f"{key} didn't leave rounds silent"
            click(tab, "canvas")
            expect_a_chime_a_round(tab, f"{key}, and later a click")

#!/usr/bin/env python3
"""A chime plays when its round or piece ends, or never. This measures the page's output."""
import sys
import time

sys.dont_write_bytecode = True
from support.chromium import Chromium, Tab
from support.games import game, plan
from support.snippets import PAINT_NOTHING

# Three rounds are enough to pile up. For a longer silence, give its seconds as an argument.
SILENT_SECONDS = float(sys.argv[1]) if sys.argv[1:] else 4

LISTENER = PAINT_NOTHING + """
localStorage.sound = "true";
let peak = 0, notes = 0, endings = 0, context;

// Whatever goes to the speakers goes to a meter too.
const connect = AudioNode.prototype.connect;
AudioNode.prototype.connect = function (target) {
  if (target instanceof AudioDestinationNode) connect.call(this, this.context.meter);
  return connect.call(this, target);
};
AudioContext = class extends AudioContext {
  meter = new AnalyserNode(this, { fftSize: 32768 });
  constructor() {
    super();
    context = this;
    const samples = new Float32Array(32768);
    setInterval(() => {
      this.meter.getFloatTimeDomainData(samples);
      peak = samples.reduce((most, it) => Math.max(most, Math.abs(it)), peak);
    }, 100);
  }
};
const start = OscillatorNode.prototype.start;
OscillatorNode.prototype.start = function (when) {
  notes += 1;
  start.call(this, when);
};

// The page saves as each round closes.
let closed = 0;
const setItem = Storage.prototype.setItem;
Storage.prototype.setItem = function (key, text) {
  const count = key == "ruffle" ? JSON.parse(text).game.bench?.piece.rounds.length - 1 : closed;
  if (count != closed) endings += 1;
  closed = count;
  setItem.call(this, key, text);
};

const sleep = ms => new Promise(done => setTimeout(done, ms));
const corals = () => JSON.parse(localStorage.ruffle).game.reef.corals.length;
async function until(isSo) { while (!isSo()) await sleep(0); }
function holdUp(ms) { for (const end = performance.now() + ms; performance.now() < end; ); }
function setVisible(isVisible) {
  Object.defineProperty(document, "visibilityState", { value: isVisible ? "visible" : "hidden", configurable: true });
  Object.defineProperty(document, "hidden", { value: !isVisible, configurable: true });
  document.dispatchEvent(new Event("visibilitychange"));
}

// Each of these is a spell of silence. A last sleep lets the page's overdue timer run first.
const silences = {
  "the browser stops the sound": async () => {
    await context.suspend();
    notes = 0;
    const before = corals();
    await until(() => corals() > before);
    await context.resume();
  },
  "the page is held up": async () => { notes = 0; holdUp(4000); await sleep(10); },
  "a hidden tab's timers are slowed": async () => {
    setVisible(false);
    notes = 0;
    await sleep(300);
    holdUp(500);
    setVisible(true);
    await sleep(10);
  },
};
"""

KEYS = {"Alt": 18, "Control": 17, "Escape": 27}


def open_trumpet(browser):
    return Tab(browser, game("trumpet", 200, plan(87, shops=True)), LISTENER, size=(360, 640))


def press(tab, key):
    for kind in ["rawKeyDown", "keyUp"]:
        tab.send("Input.dispatchKeyEvent", type=kind, key=key, windowsVirtualKeyCode=KEYS[key])


def click(tab, selector):
    box = tab.run(f"document.querySelector('{selector}').getBoundingClientRect().toJSON()")
    x, y = box["x"] + box["width"] / 2, box["y"] + box["height"] / 2
    for kind in ["mousePressed", "mouseReleased"]:
        tab.send("Input.dispatchMouseEvent", type=kind, x=x, y=y, button="left", clickCount=1)


def expect_a_chime_a_round(tab, story):
    """From now, each of two rounds chimes once, and nothing has been louder than one chime."""
    assert tab.comes_true("context?.state == 'running'", 10), f"{story}: sound never began"
    tab.run("notes = endings = 0")
    assert tab.comes_true("endings >= 2", 20), f"{story}: no rounds closed"
    notes, endings, peak = tab.run("[notes, endings, peak]")
    assert notes == endings, f"{story}: {endings} rounds had {notes} chimes"
    assert 0.12 < peak < 0.16, f"{story}: the sound peaked at {peak:.2f}"


with Chromium("--autoplay-policy=document-user-activation-required") as browser:
    for key in KEYS:
        with open_trumpet(browser) as tab:
            press(tab, key)
            time.sleep(SILENT_SECONDS)
            assert tab.run("endings >= 2 && peak == 0"), f"{key} didn't leave rounds silent"
            click(tab, "canvas")
            expect_a_chime_a_round(tab, f"{key}, and later a click")

    # Five rounds end in a second here, and a piece in under four.
    for silence in ["the browser stops the sound", "the page is held up", "a hidden tab's timers are slowed"]:
        quick = game("trumpet", 600, plan(12, 5, shops=True, straight_on=True))
        with Tab(browser, quick, LISTENER, size=(360, 640)) as tab:
            click(tab, "canvas")
            assert tab.comes_true("notes > 0", 10), "no round chimed"
            late = tab.run(f"silences[{silence!r}]().then(() => notes)")
            assert late == 0, f"{silence}: {late} notes were for what ended in silence"
            assert tab.comes_true("notes > 0", 10), f"{silence}: the chimes didn't come back"

    # A finished piece has a run of eight notes, and turning the sound on has one.
    last_round_closed = game("trumpet", 600, plan(12), closed=12)
    last_round_closed["bench"].update(is_finishing=True, buttons=100)
    last_round_closed["bench"]["kit"]["helpers"] = []
    with Tab(browser, last_round_closed, LISTENER + "localStorage.sound = 'false';") as tab:
        click(tab, ".sound")
        assert tab.comes_true("peak > 0.12", 10) and tab.run("notes") == 1
        click(tab, "#work")
        assert tab.comes_true("corals() == 6", 10) and tab.run("notes") == 1 + 8

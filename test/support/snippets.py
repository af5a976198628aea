"""JavaScript for a Tab to run ahead of the page's own."""

# The game stands still, unless a script sets `skipped` to the milliseconds that have passed.
STOP_THE_CLOCK = """
let skipped = 0;
const now = Date.now(), started = performance.now();
Date.now = () => now + skipped;
performance.now = () => started + skipped;
"""

# Painting the sea would take most of a script's time, and could hold up a slow machine.
PAINT_NOTHING = """
for (const name of ["drawImage", "fill", "fillRect", "stroke"]) CanvasRenderingContext2D.prototype[name] = () => {};
"""

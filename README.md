# The Ever Wider Ruffle

This is an idle crochet game that runs in a web page. You grow a ring of six stitches into a folded coral, whose rounds get longer and richer until you can't keep up. A finished coral joins your reef and speeds up all later work, so the skill is in knowing when to stop.

## Make a first coral

The game is written in Stet. With Stet and Node 22.15 or later installed, run this in the project's folder, and open http://127.0.0.1:8080.

    stet run --watch

This coral takes about four minutes, or less if you press **S** to hurry the stitching.

1. Choose **Brain coral**, and press **Cast on six stitches**.
2. Press **Begin round 1**. It closes after 6 seconds, and pays 7 buttons. Then press **Begin round 2**, and let that close too.
3. You're now short of yarn. Press **Y** to buy what's missing, and then **Begin round 3**. When that has closed, do the same for round 4.
4. When round 4 has closed, press **Finish now**, then **Y**, and then **Begin the edging**.
5. After 2 min 24 s, the page says "Brain coral joins the reef". You've earned 1 pearl for 186 stitches.

Next time, buy a shrimp to begin the rounds for you, and let the piece grow larger.

## What's proved, and what's only tested

What each move and each wait does to the game is proved. Each round has exactly the previous round's stitches plus its increases, and none begins unless the yarn on hand can finish it. Buttons and yarn come only as the rules say, no move or wait takes a coral from the reef unless you start over, and a plan that's left alone brings just what was forecast.

What the page shows, draws and plays is only tested, including the rule that a round's yarn and time are shown before it begins. So are which move each button makes, and which game the page loads and stores. The rules below say which of them are proved.

The proofs have these limits:

- Most of them show that the game agrees with a second statement of its rules, in rulebook.stet, world.stet and amounts.stet, so they can't show that those are the right rules. The claims in harms.stet use only the last of these. The tables of patterns, hooks, fibers and helpers are taken as given.
- They follow one game, by its own time. Starting over puts a new game in its place. A lost save or a clock that's put back can also undo or delay what's promised here, as "Limits" says.
- They say nothing of a call that never ends, or that panics, as one does if a sum overflows. It's tested that neither happens, even with the richest reef or after ten years away.
- The proofs about a yes and about the clock assume that the page runs as Stet's experimental model of pages says.

## The rules

### Rounds and yarn

You choose how often to work two stitches into one, and that pattern lasts for the whole piece. A round stitches itself, and a tap on the piece, the Stitch button or **S** hurries it. Its *quote* is the stitches, yarn, time and pay that are worked out for it beforehand. These rules are proved:

- **Each round has exactly the previous round's stitches plus its increases.** One in every so many stitches gets an increase, and that count carries over from round to round, so that a ring of six can grow at one in eight. An edging has no increases. A closed round never changes.
- **No round begins unless the yarn on hand can finish it,** whether a helper begins it or you do. Until a piece's edging closes, all the yarn that was received for it is on hand, set aside for the round, or in the piece.
- A piece starts with 5 m of yarn. More is either bought at its price or, when yarn is short, combed from the beach at a third of the stitching speed.
- A round begins just as its quote says at that moment, counting the hook, the fiber, the helpers and the reef. Left alone, it closes when its time runs out, and no sooner. Its work is kept until then, unless you unravel it.
- Buttons are earned only by closing a round, which pays what was quoted as it began.
- A round pays half a button a stitch, and an eighth of a button more for each time that the ring of six has doubled to reach its length. That's raised by the fiber and rounded down to an eighth of a button, and then raised by the reef and rounded down to a whole one. With the same fiber and reef, a longer round never pays less in all. An edging pays nothing.
- Helpers begin each round once they have its yarn and their pause is over, unless a tap has begun it first. A pause of one second starts when a piece is cast on, when you unravel, and when you finish or keep growing between rounds. They also rest for a second after each round, unless a plan has them work straight on.
- Every millisecond of a wait counts, so time has the same effect whether it passes all at once or in steps.

### The shop

The shop sells yarn, faster hooks, finer fibers, helpers, and an otter who buys each round's yarn. **Y** buys what the next round lacks, or as much of that as you can pay for. These rules are proved:

- A hook, a fiber, a helper or an otter can be bought just when it's on sale and you can pay, and any yarn that you're offered just when you can pay. A purchase costs its price, and delivers that item and no other. Buttons and yarn never go below zero.
- The yarn on hand changes to a new fiber for nothing.

What yarn you're offered is only tested. There's none once the edging has begun.

### Finishing and the reef

Each kind of coral has a gift of its own, and visitors to the reef bring new things to the shop. The last of them is the whale. These rules are proved:

- A piece is finished with an edging, which takes three times the yarn and work of the last round that closed. A round of 100 billion stitches or more "fills the sea", and only the edging can follow it.
- Unless you start over, a piece leaves the bench only for the reef. It earns the cube root of its stitches, rounded down, less four, in pearls, and can't be finished for none. That counts the ring, but not the edging. Once you've chosen to finish, you get the pearls for the rounds that had begun by then, unless you unravel or keep growing.
- You can unravel the round that's underway in order to finish sooner, if the piece earns a pearl without it. You can unravel an edging in order to keep growing, unless the sea is full. Its yarn comes back, but its time doesn't.
- Unraveling and starting over run only after a yes, though the proof doesn't say which question that answered. If the round to be unraveled has closed by then, nothing is unraveled, and it's as if you had chosen to finish. If its piece has gone to the reef, nothing happens.
- A new piece starts with all the reef's bonuses, and nothing from the piece before it but what's left of the plan.
- The speed of all work counts the reef's first million pearls. Each adds 1% of the stitches a second that you and the helpers would make without any, and the trumpet's gift speeds up the helpers further. Everyone's speed together is rounded up to a tenth of a stitch a second, so you get at least those percentages.
- Each gift counts the first million pearls of its own kind of coral, however many others the reef has.
- Unless you start over, no move or wait removes or changes a coral on the reef. A new coral never shrinks a gift or drives off a visitor.

It's only tested that a yes unravels the round and the piece that you were asked about, that you can still finish whatever you've spent, and that in each pattern a bot earns fewer pearls a minute by stopping early or late.

### Plans

While a piece is on the bench, you can set, replace or drop a plan that tells the helpers when to stop. It's saved, and runs while the page is closed. These rules are proved:

- A plan is set just when it's within the limits that are given here.
- **The last round** is from 4 to 34 for a brain coral, 6 to 59 for a cauliflower, 7 to 82 for a lettuce, 9 to 130 for a carnation, and 11 to 201 for a trumpet. As it begins, or at once if it has already begun or closed, it's just as if you had pressed Finish.
- **There are 1 to 5 pieces,** counting this one, and more than one needs the jellyfish. As an edging closes, the next piece is cast on, in the same pattern and the next color, with the reef's bonuses, counting the coral just finished. After the last, the plan is gone and the bench is empty.
- **The otter can do the shopping,** if you have one. Without that choice, it buys only yarn. It shops when the plan is set, and as each round closes. First it buys what the next round's yarn lacks, or as much of that as it can afford. If that's all on hand, it buys the dearest hook, fiber or helper that's on sale and that it can afford, until there's none. A tie goes to the hook, then the fiber, then the slower helper, and it buys no fiber for a piece that's finishing.
- **The helpers can work straight on,** if you choose, in all of the plan's pieces. That needs no visitor or purchase. As a round closes they skip their rest, and go on to the next round, the edging, or combing for its yarn. But if the whole round would take under 0.2 s at the speed that it closes at, not counting taps, they wait out the remainder of that time.
- Finishing sooner by hand ends only this piece early, and Keep growing drops the plan.
- Setting, replacing or dropping a plan never calls off a finish. It leaves a pause to run out, unless it counts as pressing Finish.
- **Left alone, a plan brings exactly the pearls forecast, and its last edging closes at the very millisecond forecast,** counting every pause, wait for scraps, purchase and new bonus. Any plan that would end within 30 million years has a forecast.

These are only tested:

- The last round's limits are the first round that earns a pearl, and the one that fills the sea.
- Only the lack of a helper leaves a plan without a forecast. The page then says so, and gives no figures.
- The strip above the cards shows the plan, whether it's straight on, and its forecast: the pearls still to come, the time left, and the pearls a minute, which also counts the time that this piece has taken.
- The plan's form works by keyboard and on a phone's screen, and says why a plan can't be set.

### Quotes

These rules are only tested:

- **While the page is in sight, each round's yarn and time are drawn before it begins,** whichever panel is open. That's tested with shopping, taps and changes of plan, with rounds from a millisecond to billions of stitches, and with frames up to a second apart.
- The Next card quotes the next round. During an edging that another piece will follow, that's the next piece's first. When the helpers will begin other rounds within two seconds of the next, those are listed in the sea.
- A quoted time is for the speed that you have now, so taps and purchases shorten it. But the list in the sea counts what the otter is about to buy. So does the Next card when the helpers work straight on, and it then says "Time by then".
- The cards' times and pearls a minute count no wait for yarn. The pearls a minute do count the time that's saved by working straight on.
- A tap that would begin a round does nothing until that round's quote has been drawn.
- If a move brings on a round that the last frame didn't quote, the page draws the quote first, and then catches up, so the helpers lose no time. Another move before that frame counts as made when the game began to wait.
- Times are shown rounded up. Yarn from 100 m, and counts from a million, are rounded by less than 1%: up for a cost, and down for anything else. So if you seem to have enough, you do.

### The page

This rule is proved:

- The game catches up only to a time that the clock gave.

None of these is proved:

- The game is saved in the browser. The page loads the newest save and catches up on all of an absence, which is tested up to 400 days. Two tabs play one game, and one that has missed the other's save doesn't overwrite it.
- You're absent while the page is closed or hidden, or when it's held up for over a second. Rounds may then go unseen.
- A save is checked as it's read. If its stitches or yarn don't add up, or it has a plan outside the limits, or a bonus or an amount far beyond what play reaches, it's set aside under "ruffle.unread", and you're told. The richest and the slowest games read back, and a save with any one number at an extreme is either set aside or can be played on.
- Each piece is announced as it joins the reef. After an absence, the page says how many joined, their pearls, and any visitor who moved in.
- For a second and a half after a piece is finished, the next can't be chosen, so that a late tap chooses nothing.
- A chime plays when its round or piece ends, or never. What ends before the browser allows sound, or during an absence, stays silent. The page looks at the clock every 0.1 s, and rounds that close between two looks share one chime.
- You can drag the piece to turn it, or Tab to it and use the arrow keys. It's drawn stitch for stitch up to an edge of about 100. After that its folds are loosened, and in the end it's drawn as if in thicker yarn. The reef shows its latest 40 corals, and lists them all.
- After the browser resets its graphics, the whole picture comes back by itself.
- At browser font sizes up to 24 px, and widths from 360 px up, the cards and the plan's strip hold all their words and buttons. With large text, the page takes its narrower layouts sooner.

## Limits

- Stet's pages are experimental, and the game has been tried only in Chromium, without a real GPU. On one that's drawn in software, the picture takes about two seconds to come back after a reset. A script measures the chimes, but nobody has listened to them.
- The save has no backup. A browser that's killed can lose its last minute of moves, and if two tabs save within a few milliseconds, one move can be lost.
- A clock that's put back while the page is closed loses the work since the last save.
- Scrolling or a dialog can hide a quote.
- At a 24 px font on a phone, the purse can run off the left edge and lose its first digits.
- On a phone, the list of later rounds covers the top of the piece.
- A phone held sideways may open scrolled to the cards.
- Taps with two fingers don't count if they overlap.

## The code

    stet prove
    stet test           # some of the tests need Chromium
    stet test --scripts # also drives the built site in Chromium, from Python 3
    stet release        # writes the site to site/dist

| In site/src | What's there |
|-|-|
| rules/ | The game and its claims, with no vars or views. Start at piece.stet and bench.stet. |
| rules/rulebook.stet, world.stet, amounts.stet | The rules once more, a millisecond at a time, for the claims to compare with. A change to a rule goes here too. Never share code between these and the game. |
| rules/plan.stet, forecast.stet | A plan's limits, and what it will bring. bench.stet and game.stet carry it out. |
| rules/notice.stet | The rounds that come next, as the page quotes them, and what has to wait until they're drawn. |
| rules/harms.stet, leaps.stet, world_leaps.stet | What must never happen to a bench, and the lemmas about time. |
| session.stet, timekeeper.stet | The game that's being played and its save, and the clock that drives it. |
| quotes.stet | Which quotes the page has drawn. |
| announcer.stet, news.stet | When to announce something, and in what words. |
| picture/ | The drawing. folds.stet grows a loop on a sphere until it buckles, fabric.stet lays stitches along it, and marks.stet and yarn.stet paint them. |
| views/ | The cards, the panels and the 2D canvas. |
| rules/samples.tests, helpers.tests | The reefs, kits and games that tests start from, and how they open and read the page. |

The page tests check that each button makes the move that it names, and read back the cards, the panels and some of the canvas's pixels. The scripts in test/ drive the built site, for what a page test can't arrange: late frames, the browser's rules about sound, its font size, and a reset of its graphics.

The page uses Stet's look, tabs, dialog, toasts, tooltips, shortcuts, icons, data_table and gestures. It leaves out extra/zoomable, which pans and zooms a flat picture, since dragging here turns a solid one. The later rounds are a plain list and not a data_table, since they run in columns over the water, with no headings or controls.

# The Ever Wider Ruffle

An idle crochet game, drawn on a 2D canvas. A ring of six stitches grows into a folded coral, until its rounds are too long to keep up with. The skill is in knowing when to stop.

It's written in Stet, whose pages are experimental. It has been tried only in Chromium, without a GPU.

    stet run --watch    # serves it at http://127.0.0.1:8080 (needs Node 22.15 or later)
    stet test           # some of the tests need Chromium
    stet test --scripts # also drives the built site in Chromium, from Python 3
    stet prove
    stet release        # writes the site to site/dist

## How to play

1. Choose how often to work two stitches into one, and cast on. That choice lasts for the whole piece.
2. Begin a round. It stitches itself, and tapping the piece, the Stitch button or **S** hurries it. It pays buttons when it closes, and longer rounds pay more for each stitch.
3. Buy yarn (**Y** buys what the next round lacks), hooks, finer fibers and helpers. Helpers begin rounds for you, even while the page is closed, and the otter buys their yarn.
4. Finish the piece with an edging, which takes three times the yarn and time of the last round. The piece joins your reef and earns pearls, and you start again with nothing but the reef's bonuses.
5. Or decide beforehand when to stop, and leave the helpers a plan.

Each pearl makes all work 1% faster, each kind of coral has a gift of its own, and visitors to the reef bring new things to the shop. The last of them is the whale. Drag the piece to turn it, or Tab to it and use the arrow keys. The game is saved in the browser.

## Plans

While a piece is on the bench, you can set, replace or drop a plan. It's saved, and runs while the page is closed. One outside these limits can't be set, and the page says why.

- **The last round** is any after which the piece would earn a pearl, up to the one that fills the sea. As it begins, or at once if it has already begun or closed, the piece is finishing, just as if you had pressed Finish.
- **There are 1 to 5 pieces,** counting this one, and more than one needs the jellyfish. As an edging closes, the next piece is cast on, in the same pattern and the next color, with the bonuses of the coral just finished. After the last, the plan is gone and the picker is shown.
- **The otter can do the shopping,** if you have one. It shops when the plan is set, and as each round closes. First it buys what the next round's yarn lacks. If that's all on hand, it buys the dearest hook, fiber or helper that it can afford, until it can afford none. A tie goes to the one higher in the shop, and it buys no fiber for a piece that's finishing.
- **The helpers can work straight on,** which is off unless it's chosen, and needs no visitor or purchase. As a round closes they skip their second's rest, and go on to the next round, the edging, or combing for its yarn. The choice carries on to the later pieces. The Finishing card's pearls a minute count the time saved.
  - The pause before a piece's first round stays, and so does the one that starts when you finish or keep growing between rounds, or unravel.
  - Setting, replacing or dropping a plan leaves a pause to run out. But a plan whose last round has already closed is like pressing Finish, which starts the pause again.
  - Each round is still quoted before it begins. So after a round that takes less than 0.2 s at your speed, the helpers wait out the rest of that 0.2 s. And if the otter will buy something as this round closes, the next card's quote already counts it.
- **The forecast** gives the pearls still to come, the time until the last edging closes, and the pearls a minute, which also counts the time that this piece has taken. It counts every pause, wait for scraps, purchase and new bonus, and assumes that you do nothing more. If the work would stop for want of a helper, it says so, and gives no figures.
- Finishing sooner by hand ends only this piece early. Keep growing drops the plan, and setting or dropping a plan never calls off a finish.
- A yes to a question about unraveling does nothing if that piece has since gone to the reef.
- Each piece is announced as it joins the reef. After an absence, the page says how many joined, their pearls, and any visitor who moved in. Time in a hidden tab counts as an absence.
- The strip above the cards shows the plan, whether it's straight on, and its forecast. During an edging that another piece will follow, the next card quotes that piece's first round.

## Quotes

While the page is in sight, each round's yarn and time are drawn before it begins, whichever panel is open. Scrolling or a dialog can hide them.

- The Next card quotes the next round. When the helpers will begin others within two seconds of that one, those are listed in the sea, with the times that they'll take after the otter's shopping.
- A tap that would begin a round does nothing until that round's quote has been drawn.
- If a move brings on a round that the last frame didn't quote, the page draws the quote first, and then catches up. The helpers lose no time by that. Another move before that frame counts as made when the game began to wait.
- **A page that's held up for over a second counts as absent,** as a hidden or closed one does, and rounds may then go unseen.

## The rules that it keeps

These are proved of every move and every wait, in any game. A round's *quote* is the stitches, yarn, time and pay that are worked out for it beforehand.

- **Each round has exactly the previous round's stitches plus its increases.** Over the whole piece, one in every so many stitches gets an increase, as its pattern says. A closed round never changes.
- **No round begins unless the yarn on hand can finish it,** whether a helper begins it or you do. Until the edging closes, all the yarn that was ever received is on hand, set aside for the round, or in the piece.
- After the 5 m that a piece starts with, new yarn is either bought at its price, or combed from the beach at a third of the stitching speed.
- Helpers who have the yarn do begin, and not before their pause between rounds is over.
- A round begins just as its quote says, counting the hook, the fiber, the helpers and the reef. Left alone, it closes when its time runs out, and no sooner.
- No tap, other move or wait earns a button unless it closes a round, which then earns what was quoted.
- Every millisecond of a wait counts, so time has the same effect on the work, the buttons and the yarn whether it passes all at once or in steps.
- A purchase goes through just when it's on sale and you can pay. It costs its price, and delivers that item and no other. Buttons and yarn never go below zero.
- The work on a round is kept until it closes, unless you unravel that round.
- A piece leaves the bench only for the reef, with the pearls that its stitches earn. Once you've chosen to finish, those are the pearls that were on offer, unless you unravel or keep growing.
- A new piece starts with all the reef's bonuses, and nothing from the piece before it but what's left of the plan.
- The pearls speed up everyone's stitching, and the trumpet's gift the helpers', by at least their percentages.
- Unless you start over, no move or wait removes or changes a coral on the reef. A new coral never shrinks a coral's gift or drives off a visitor.
- **Left alone, a plan brings exactly the pearls forecast, and its last edging closes at the very millisecond forecast,** however the wait is cut up. Any plan that would end within 30 million years has a forecast. That only the lack of a helper makes one take longer is tested, and not proved.
- A plan is set just when it's within its limits. Its last round, its pieces and the otter's shopping then go as "Plans" says, and no more pieces reach the reef than were planned. That each pattern's limits are its first round with a pearl, and the one that fills the sea, is only tested.
- Helpers rest for a full second after each round, unless they're working straight on. Then they wait only after a round that takes under 0.2 s at your speed, for the rest of that 0.2 s. Taps aren't counted in this, so a round that you hurry can be over sooner. The choice carries on to the plan's later pieces, and the other pauses are the same either way.
- The otter buys no hook, fiber or helper unless a plan says so, and never while the next round is short of yarn.
- Setting or dropping a plan never calls off a finish, and a yes to unraveling a piece that's already on the reef changes nothing.
- On the page, starting over and unraveling run only after a yes, and a game catches up only to a time that the clock gave.

The proofs stop here:

- They don't cover what's shown or drawn, so they don't say that you get to see a quote. Nor do they cover the colors, or which game the page loads and stores.
- Most of them show that the game agrees with a second statement of its rules, in rulebook.stet, world.stet and amounts.stet. So they can't show that those are the right rules. The claims in harms.stet use only the last of these. The tables of patterns, hooks, fibers and helpers are taken as given.
- They say nothing of a call that panics, as one does if a sum overflows. That's checked at run time.
- They show that a yes came first, but not which question it answered.
- The forecast is proved of `forecast.in_steps`. For speed, the page puts the same steps together itself, in the strip and in the plan's form. That's only tested, and so are the pearls a minute.

These are only tested:

- **A round's yarn cost and time are shown before it begins.** Page tests read the cards and the table of rounds ahead, with generated kits and edges of up to billions of stitches, and compare them with what the round then takes. No cost, price or wait for scraps reads as less than it is. Others read back the shop, the reef and some of the canvas's pixels.
- Under a plan too, each round is quoted before it begins, the next piece's first included. That's tested with shopping, with rounds that take a millisecond, with taps, purchases and changes of plan, and with frames up to a second apart. A script runs the built site with moves, timers and frames in random orders.
- Tests read back the forecast, the Finishing card's pearls a minute, the reasons for a refusal, the announcements and the news after an absence, and set a plan by keyboard and on a phone's screen.
- Each button makes the move that it names, and amounts are worded as they're described below.
- The page loads the newest save and catches up on all of an absence, from an hour to 400 days. Two tabs play one game, and one that has missed the other's save doesn't overwrite it.
- Whatever you've spent, you can still finish. In each pattern, a bot earns fewer pearls a minute by stopping early or late.
- **A chime plays when its round or piece ends, or never.** What ends before the browser allows sound, or during an absence, stays silent. Rounds that close between two of the page's looks at the clock share one chime. A script counts the notes and measures the page's output, but nobody has listened to it.
- At browser font sizes up to 24 px, and widths from 360 up, the cards and the plan's strip hold all their words and buttons. With large text, the page takes its narrower layouts sooner.
- After the browser resets its graphics, the whole picture comes back by itself. That's tried on a GPU that's drawn in software, and not on a real one. There it takes about two seconds.
- No sum overflows, even with the richest reef or after ten years away.

A save is checked as it's read. One whose stitches or yarn don't add up, or that has a plan outside the limits, or a bonus or an amount far beyond what play reaches, is set aside, and the player is told. It's tested that the richest and the slowest games read back, and that a save with any one number at an extreme is either set aside or can be played on.

## What the brief left open

The owner has settled these:

- The edge doesn't grow forever. At 100 billion stitches it "fills the sea", and the edging comes next.
- The cards' "Time" and "Pearls a minute" count no wait for yarn. A plan's forecast does.
- Yarn on hand changes with the fiber, for nothing.
- The browser's plain storage will do. A browser that's killed can lose its last minute of moves, and if two tabs save within a few milliseconds, one move can be lost. There's no backup, and a save that's set aside stays under "ruffle.unread".
- Working straight on, a round under 0.2 s is made up to 0.2 s. Only the Next card need count the otter's coming purchases.
- A plan whose last round has closed starts the pause again, and raising the last round never calls off a finish.
- A phone held sideways may open scrolled to the cards.
- Taps with two fingers don't count if they overlap.
- A clock that's put back while the page is closed loses the work since the last save.

These were ours to choose:

- The count toward the next increase carries over from round to round. Otherwise a ring of six could never grow at one in eight.
- When yarn is short, everyone combs the beach for scraps, at a third of their stitching speed. So nobody is ever stuck.
- For a second and a half after a piece is finished, the next can't be chosen, so that a late tap chooses nothing.
- Helpers pause for a second before each round, so its quote is on screen however fast they are. Working straight on, it's on the Next card for the round before, and the page looks at the clock every 0.1 s.
- A quoted time is for the speed that you have then, but for "Time by then" and the later rounds in the sea, which count what the otter is about to buy. Taps and purchases shorten it.
- Everyone's speed together is rounded up to a tenth of a stitch a second, so the reef never gives less speed than it says.
- Times are shown rounded up. Yarn from 100 m, and counts from a million, are rounded by less than 1%: up for a cost, and down for anything else. So if you seem to have enough, you do.
- A round that's too long can be unraveled, in order to finish sooner. Its yarn comes back, but its time doesn't. If it closes before you've said yes, nothing is unraveled, and the edging follows whatever is underway. An edging can be unraveled too, in order to keep growing.
- A piece earns the cube root of its stitches, less four, in pearls. It can't be finished for none.
- So that the numbers stay exact, pearls past a million add nothing.
- A piece is drawn stitch for stitch up to an edge of about 100. After that its folds are loosened, and in the end it's drawn as if in thicker yarn. The reef shows its latest 40 corals, and lists them all.

## The code

| In site/src | |
|-|-|
| rules/ | The game and its claims, with no vars or views. Start at piece.stet and bench.stet. |
| rules/rulebook.stet, world.stet, amounts.stet | The rules once more, a millisecond at a time, for the claims to compare with. A change to a rule goes here too. Never share code between these and the game. |
| rules/plan.stet, forecast.stet | A plan's limits, and what it will bring. bench.stet and game.stet carry it out. |
| rules/notice.stet | The rounds that are about to begin, and what has to wait until their quotes are drawn. |
| rules/harms.stet, leaps.stet, world_leaps.stet | What must never happen to a bench, and the lemmas about time. |
| picture/ | The drawing. folds.stet grows a loop on a sphere until it buckles, fabric.stet lays stitches along it, and marks.stet and yarn.stet paint them. |
| views/ | The cards, the panels and the canvas. |
| session.stet, news.stet | The clock, the save, and the announcements. |

The scripts in test/ drive the built site, for what a page test can't arrange: late frames, the browser's rules about sound, its font size, and a reset of its graphics.

The page uses Stet's look, tabs, dialog, toasts, tooltips, shortcuts, icons, data_table and gestures. It leaves out extra/zoomable, which pans and zooms a flat picture, since dragging here turns a solid one. The later rounds are a plain list and not a data_table, since they run in columns over the water, with no headings or controls.

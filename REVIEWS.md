# Reviews

## 2027-01-09, of 294170e (working straight on)

Two bugs, which break the same rule: a round can begin without its yarn and time having been shown. No wrong total, lost coral or panic was found.

### Bugs

In both, the reef has 600 pearls of each of the five kinds, which is just enough for the whale, and the Shop panel is open. The piece is a trumpet coral, with a plan to round 87.

The right answer in both is that every round's quote is on the page before that round begins. SPEC.md says "Its yarn cost and time are shown before it begins", and README.md says of working straight on, "Each round is still quoted before it begins."

**1. While the player taps, rounds begin that were never quoted.**

- **Input:** choose shopping and straight on, and press S about four times a second. This was the built site in Chromium at 1280 by 800, on the real clock, with every change to the cards recorded.
- **What it did:** in four runs, 5, 11, 8 and 8 of the 87 rounds never appeared on the Next card. In the first, it went from "Next: round 4" to "Next: round 6", with round 5 underway. At two taps a second, 3 were missed. With 2,000 pearls, 2 were, and with 1,000 pearls and seven taps a second, 1 was. With no taps, none was.
- **An exact input, for a page test:** open a save in which the piece has just been cast on, with that plan and no shopping. Wait 1,060 ms, and press S. The card goes from "Next: round 1" to "Next: round 3", with round 2 underway. "Next: round 2" never shows.
- That input does the same **with straight on off.** On the real clock it's much rarer then: one round in two runs, at a tap every 1.25 s, and none at four or seven taps a second.

**2. Working straight on, the helpers begin unquoted rounds by themselves when drawing is slow.**

- **Input:** choose shopping and straight on, and touch nothing. This was the built site in Chromium without a GPU, at 1440 by 900 with a pixel ratio of 2.
- **What it did:** in four runs, 2, 1, 1 and 3 of the 87 rounds never appeared on the Next card. In the first, it went from "Next: round 57" to "Next: round 59", with round 58 underway. At 390 by 800, with Chromium's CPU throttled four times to stand in for a phone, 12 were missed at a pixel ratio of 1, and 23 at a ratio of 2.
- None was missed at 1440 by 900 with the choice off, nor with it on at 1280 by 800 or 1920 by 1080 at a ratio of 1. A real phone and a GPU weren't tried.

### For the owner to decide

These are deliberate, or nothing rules them out, but a player could mind.

1. **Straight on isn't quite straight on.** The ticket says that the helpers go straight to the next round, but they make a quick one up to 0.2 s. Five trumpets to round 87 with shopping take 238 s in place of 222 at 1,000 pearls, and 109 s in place of 59 at 3,000. The wait is there to keep the quotes, which it doesn't always do (see above), and 0.2 s is too short to read one.
2. **Setting a plan can start a pause again.** The ticket says that it leaves a pause to run out. With round 6 closed and 592 ms of the pause left, setting a plan to round 6 made that 1,000 ms. README.md counts this as pressing Finish.
3. **The edging can show two times at once.** On the ticket's reef, with a plan to round 12, shopping and straight on, the last round's Next card said 15 s and the Finishing card 18 s. The strip said 8.6 pearls a minute, and the Finishing card 8.2.
4. **Raising the last round once it has begun doesn't extend the piece.** After a change from 8 to 20 during round 8, the strip says "Plan: to round 20, 1 piece left", and the piece still finishes after round 8. Keep growing is the way out, and until the edging begins, it drops all of a plan's pieces without asking.
5. **A clock that's put back while the page is closed loses the work since the last move or closed round.** After 50 minutes of combing with the page open, and the clock put back an hour, the wait for scraps went from 6 h 28 min back to 7 h 18 min.

### What else was tried, and was right

All of this was on the built site in Chromium.

- 66 random plans were compared with a model written apart from the game, in every pattern, up to a full sea and a reef of over a million pearls, and with and without shopping and straight on. With the page closed and opened partway, each coral's pearls, stitches and time agreed, and the last joined at the model's millisecond. The strip's pearls agreed too.
- The ticket's cases 5 and 6, a late yes to unraveling, the form left open as pieces finish, and starting over.
- Odd text as the last round, such as 8.5, 1e1, 008, -7 and 20 digits.
- 160 changes of plan with a second tab open, hidden or showing. None was lost.
- Edges of billions of stitches at widths from 320 to 1280, and several announcements at once. Those can cover the plan's strip for a few seconds, but didn't cover the next round's quote.

## 2027-01-09, of 1392f93 (a second look: sound, the canvas, touch and storage)

Three new bugs, none of which touches the game's sums or its save. The code is the same as in the review above, so its two bugs still stand. All of this was on the built site in Chromium 156.

### Bugs

**1. With sound on, every chime since the page opened can play at once, at full volume.**

- **Input:** on a reef of 200 pearls of each kind, cast on a trumpet coral, with a plan to round 87 and shopping. Turn the sound on, close the tab, and open the game in a new one. Before any click or other key, press Alt, as in switching windows. Leave the page in sight for two minutes, and click the piece. Chromium had `--autoplay-policy=document-user-activation-required`, so that sound waits for a click or a key.
- **The right answer:** one soft chime as each later round closes. The rounds that closed in silence stay silent.
- **What it did:** it was silent while 80 rounds closed, and after the click it played all 80 chimes together. In both runs the signal peaked at 6.9, where 1 is the most that the speakers can be given, and a chime is 0.14. That would hurt in headphones. It was measured at the page's output, and not listened to.
- Ctrl and Escape do it too. With Ctrl, 20 pearls of each kind and a wait of one minute, the peak was 2.0. With S as the first key, or with no key, it stayed at a chime's level.

**2. After the browser resets its graphics, the piece and the reef's corals vanish.**

- **Input:** open a reef of five corals, with a cauliflower coral at round 13, and restart Chromium's GPU process, as a graphics driver's reset would. This used DevTools' `Browser.crashGpuProcess`, with an accelerated canvas on SwiftShader (`--enable-gpu --use-gl=angle --use-angle=swiftshader --enable-unsafe-swiftshader --ignore-gpu-blocklist --enable-gpu-rasterization`). A real GPU wasn't tried.
- **The right answer:** the whole picture comes back once the browser has restored the canvas. README.md says that the piece is drawn and that "The reef shows its latest 40 corals", and an idle game is left open for days.
- **What it did:** in both runs, the sea, the hook, the helpers and the visitors came back, but the piece and all five corals didn't. The hook stitched empty water, and the Reef panel showed bare rocks, as if the reef had been lost. The piece was still missing after 105 s in one run, and after two more rounds in the other. A reload brought everything back.

**3. With the browser's largest font size, the cards' buttons are covered, and "Finish now" can't be clicked.**

- **Input:** set Chromium's default font size to 24 px, which is "Very large", in a window of 800 by 900. Open a cauliflower coral with round 12 closed, 5 m of yarn and 5,000 buttons.
- **The right answer:** every button can be read and clicked. Finishing is the game's main decision.
- **What it did:** the buttons spilled out of their cards, and under the panel's tabs. Down its middle, none of "Finish now" could be clicked, and only 40% of "Comb the beach for scraps" and 55% of "Buy 110 m". At 390 wide, about half of each was covered, and the plan's strip lost its first and last lines.
- At 600 and 1280 wide, the buttons could be clicked. At 20 px they spilled by up to 30 px, but none was covered at its center.

### For the owner to decide

1. **Taps with two fingers count for nothing if they overlap.** Ten taps with one finger all counted. Of ten with two fingers, where the second landed 20 ms before the first lifted, none did, on the piece or on the Stitch button. Players drum like that in a tapping game. The touch was emulated.
2. **On a phone held sideways, a saved game opens with the sea out of sight.** At 844 by 340 the page scrolls to the Stitch button, and the purse then covers the Finishing card's heading, which gives the pearls on offer.

### What else was tried, and was right

- About 3,100 random steps in 23 games, with reefs of up to 1.25 million pearls: taps, purchases, finishing, unraveling with a late yes, plans, reloads and waits of up to three years. The rounds, the yarn and the corals always added up, and the reef lost nothing. 182 quotes' stitches, yarn and pay, 88 prices and 140 forecasts' pearls matched what followed.
- All 511 sizes of piece, in every pattern from the ring to a full sea, were drawn with no panic. Twenty were looked at.
- Storage that's blocked or full, where play goes on with a notice. A save that's cut short, a second bad save, which is set aside too, and a save that's spoiled while the page is open.
- Going Back to the page after another tab has finished the piece.
- A double tap on "Unravel…", with the yes under the finger, doesn't answer the question.
- Sorting and paging a reef of 130 corals while a plan adds to it, dark mode, and the S key after clicks, purchases and dialogs.
- Six minutes of a plan with the sound on, in which memory stayed at about 18 MB.

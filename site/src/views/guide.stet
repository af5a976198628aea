// How to play, and how to start again.
import widgets/dialog
import widgets/shortcuts
import ../session
import ./keys

pub view Guide() {
  <div class="guide">
    <h2>"Grow a coral, and know when to stop"</h2>
    <p>
      "Work two stitches into one, and the next round is longer. Keep doing that, and the edge has nowhere to go but into folds."
    </p>
    <ol>
      <li>
        <b>"Choose a pattern."</b>
        " It sets how fast the edge grows, for as long as the piece lasts."
      </li>
      <li>
        <b>"Close rounds for buttons."</b>
        " Longer rounds pay more for each stitch, but none pays until it's closed. Tap to hurry one along."
      </li>
      <li>
        <b>"Keep up."</b>
        " Buy yarn, hooks and helpers. Helpers work even while you're away, but never begin a round without all its yarn."
      </li>
      <li>
        <b>"Finish in time."</b>
        " The edging takes three times the yarn and time of the last round. Then the piece joins your reef, and its pearls speed up all later work. The buttons and all that you bought go with it."
      </li>
      <li>
        <b>"Leave a plan."</b>
        " Choose the last round beforehand, and the helpers finish the piece for you, even while you're away. An otter can do the shopping, and the jellyfish lets you plan up to five pieces. Have the helpers work straight on, and they skip their second's rest after each round. Finishing sooner ends only this piece, but Keep growing drops the plan."
      </li>
    </ol>
    <p>
      "Drag the piece to turn it, or Tab to it and use the arrow keys. Can you bring the whale to your reef?"
    </p>
    <h2>"Keys"</h2>
    <shortcuts.Sheet commands={keys.commands}/>
    if not session.game.reef.corals.is_empty() or session.game.bench is not none {
      <button class="small" on.click={ask_to_start_over()}>"Start over…"</button>
    }
  </div>
}

action ask_to_start_over() {
  skip if running

  detail = "This erases your reef and the piece that you're working on."
  if await dialog.confirm(
    "Start over?",
    detail: detail,
    accept: "Erase it all",
    is_destructive: true,
  ) {
    session.start_over()
  }
}

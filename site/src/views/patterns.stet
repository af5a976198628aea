// Choosing the pattern and the colors of the next piece.
import ../rules/colorway { Colorway }
import ../rules/pattern { Pattern }
import ../session
import ./reef_panel { gift_name }
import ./side

pub table instruction(pattern: Pattern) -> Str {
  :brain       => "every stitch"
  :cauliflower => "every 2nd stitch"
  :lettuce     => "every 3rd stitch"
  :carnation   => "every 5th stitch"
  :trumpet     => "every 8th stitch"
}

// A crochet chart of eight stitches, in which an increase is a V.
fn chart(pattern: Pattern) -> Text {
  List
    .filled_by(8, i => {
      x = 7 + 14 * i
      if (i + 1) % pattern.spacing == 0 { "M{x - 4} 3 l4 14 l4 -14" } else { "M{x} 3 v14" }
    })
    .join(" ")
}

// This is the pattern that's being looked at while there's nothing on the bench.
pub var chosen = Pattern.cauliflower

var has_just_finished = false

// The picker appears where the Stitch button was, so it ignores the last few taps on an edging.
task outlast_the_taps {
  loop {
    await until session.game.bench is not none
    await until session.game.bench is none
    @has_just_finished = true
    await sleep(1500ms)
    @has_just_finished = false
  }
}

pub view PatternPicker() {
  <form class="picker" on.submit={session.play(:cast_on(@chosen))}>
    <fieldset class="patterns" disabled={@has_just_finished}>
      <legend>"How often will you work two stitches into one?"</legend>
      for pattern in Pattern.all { <PatternChoice pattern={pattern}/> }
    </fieldset>
    <footer>
      <Colorways/>
      <button class="primary" disabled={@has_just_finished}>"Cast on six stitches"</button>
    </footer>
  </form>
}

view PatternChoice(pattern: Pattern) {
  <label class="pattern patch">
    <input
      type="radio"
      name="pattern"
      aria-label={pattern.title}
      checked={@chosen == pattern}
      on.click={side.leave_reef()}
      on.change={@chosen = pattern}
    />
    <strong>{pattern.title}</strong>
    <svg viewBox="0 0 112 20" aria-hidden="true"><path d={chart(pattern)}/></svg>
    <span>"In {instruction(pattern)}"</span>
    <small class="growth">"+{(100.0 / F64(pattern.spacing)).round_to(1)}% a round"</small>
    <small class="gift">"Gift: {gift_name(pattern)}"</small>
  </label>
}

view Colorways() {
  <div class="colorways" role="group" aria-label="Yarn color">
    "Yarn color"
    for colorway in Colorway.all {
      <button
        type="button"
        class="plain"
        disabled={@has_just_finished}
        aria-label={colorway.title}
        aria-pressed={session.game.colorway == colorway}
        style.--heart={colorway.heart_hue}
        style.--edge={colorway.edge_hue}
        on.click={session.play(:dye(colorway))}
      ></button>
    }
  </div>
}

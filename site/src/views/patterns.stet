// Choosing the pattern and the colors of the next piece.
import ../rules/colorway { Colorway }
import ../rules/pattern { Pattern }
import ../rules/piece { Piece }
import ../session
import ./reef_panel { gift_name }
import ./side

pub table instruction(pattern: Pattern) -> Str {
  :brain       => "every stitch"
  :cauliflower => "every 2nd stitch"
  :lettuce     => "every 3rd stitch"
  :carnation   => "every 5th stitch"
  :trumpet     => "every 8th stitch"
}

table growth(pattern: Pattern) -> Str {
  :brain       => "Doubles"
  :cauliflower => "Grows by a half"
  :lettuce     => "Grows by a third"
  :carnation   => "Grows by a fifth"
  :trumpet     => "Grows by an eighth"
}

pub view PatternPicker() {
  <form class="picker" on.submit={session.play(:cast_on(session.chosen_pattern))}>
    <fieldset class="patterns">
      <legend>"How often will you work two stitches into one?"</legend>
      for pattern in Pattern.all { <PatternChoice pattern={pattern}/> }
    </fieldset>
    <footer>
      <Colorways/>
      <button class="primary">"Cast on six stitches"</button>
    </footer>
  </form>
}

view PatternChoice(pattern: Pattern) {
  <label class="pattern patch">
    <input
      type="radio"
      name="pattern"
      aria-label={pattern.title}
      checked={session.chosen_pattern == pattern}
      on.click={side.leave_reef()}
      on.change={session.choose(pattern)}
    />
    <strong>{pattern.title}</strong>
    <span>"Two into {instruction(pattern)}"</span>
    <small>
      "{growth(pattern)} each round, to {Piece.grown(pattern, 10).edge().with_commas()} by round 10"
    </small>
    <span class="gift">"Reef gift: more {gift_name(pattern)}"</span>
  </label>
}

view Colorways() {
  <div class="colorways" role="group" aria-label="Yarn color">
    "Yarn color"
    for colorway in Colorway.all {
      <button
        type="button"
        class="plain"
        aria-label={colorway.title}
        aria-pressed={session.game.colorway == colorway}
        style.--heart={colorway.heart_hue}
        style.--edge={colorway.edge_hue}
        on.click={session.play(:dye(colorway))}
      ></button>
    }
  </div>
}

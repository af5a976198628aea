// The amounts that float over the water.
import icons { Icon }
import ../picture/toys
import ../rules/bench { Bench }
import ../words
import ./toy { Toy }

pub view Purse(bench: Bench) {
  <dl class="purse">
    <div><dt><ButtonIcon/>"Buttons"</dt><dd id="buttons">{words.count(bench.buttons)}</dd></div>
    <div>
      <dt><Toy parts={toys.ball}/>"Yarn"</dt><dd id="yarn">{words.length(bench.yarn)}</dd>
    </div>
    <div>
      <dt><Icon name={icons.gauge}/>"Stitches a second"</dt>
      <dd id="speed">{words.tenths(bench.kit.speed())}</dd>
    </div>
  </dl>
}

pub view ButtonIcon() {
  <svg class="button-icon" viewBox="0 0 20 20" aria-hidden="true">
    <circle cx="10" cy="10" r="9" fill="#f2b441" stroke="#a8701a" stroke-width="1.5"/>
    <path
      d="M7.5 7.5h0M12.5 7.5h0M7.5 12.5h0M12.5 12.5h0"
      stroke="#7a4d0c"
      stroke-width="2.6"
      stroke-linecap="round"
    />
  </svg>
}

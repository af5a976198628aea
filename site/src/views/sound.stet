// A chime for each round that closes, and a run of them for a finished piece.
import browser
import icons { Icon }
import storage
import ../session

// These are the steps of a pentatonic scale, so any two notes sound well together.
const scale = [0.0, 2.0, 4.0, 7.0, 9.0]

live wants_sound = storage.slot("sound", false)
live rounds_closed = session.game.bench?.piece.round_count() else 0
live coral_count = session.game.reef.corals.size

var audio: AudioContext? = none

// A browser allows sound only after a click or a key press, so each of those calls this.
pub fn wake() {
  if @wants_sound.value and @audio is none and window.supports("AudioContext") {
    @audio = AudioContext()
  }
}

task chime_for_rounds {
  restart on @rounds_closed

  if @rounds_closed > 0 { chime(@rounds_closed % 10, 0.0) }
}

task chime_for_corals {
  restart on @coral_count

  if @coral_count == 0 { return }
  for note in 0..8 { chime(note + 2, 0.09 * F64(note)) }
}

fn chime(note: Int, delay: F64) {
  context = @audio else return
  if not @wants_sound.value or not Window.is_visible() { return }
  start = context.current_time + delay
  semitones = scale[note % scale.size] + 12.0 * F64(note / scale.size)
  tone = OscillatorNode(context, frequency: 294.0 * (semitones / 12.0).exp2(), type: :sine)
  volume = GainNode(context)
  volume.gain.set_value_at_time(0.0, start)
  volume.gain.linear_ramp_to_value_at_time(0.14, start + 0.01)
  volume.gain.exponential_ramp_to_value_at_time(0.001, start + 1.2)
  tone.connect(volume)
  volume.connect(context.destination)
  tone.start(start)
  tone.stop(start + 1.2)
}

fn toggle() {
  @wants_sound.set(not @wants_sound.value)
  wake()
  chime(5, 0.0)
}

pub view SoundButton() {
  <button
    class="sound plain"
    aria-label="Sound"
    aria-pressed={@wants_sound.value}
    on.click={toggle()}
  >
    <Icon name={if @wants_sound.value { icons.volume_2 } else { icons.volume_x }}/>
  </button>
}

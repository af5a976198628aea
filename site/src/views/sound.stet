// A chime for each round that closes, and a run of them for a finished piece.
import browser
import icons { Icon }
import storage
import ../rules/notice { longest_holdup_ms }
import ../session

// These are the steps of a pentatonic scale, so any two notes sound well together.
const scale = [0.0, 2.0, 4.0, 7.0, 9.0]

live wants_sound = storage.slot("sound", false)

data Progress { rounds_closed: Int, corals: Int, at: Moment }

live progress = Progress {
  rounds_closed: session.game.rounds_closed() else 0,
  corals: session.game.reef.corals.size,
  at: session.played_until,
}

var audio: AudioContext? = none

// A browser allows sound only after a click or some keys, so each click and key calls this.
pub action wake() {
  restart if running

  await start_sound()
}

// This waits for as long as the browser refuses.
fn start_sound() {
  if not @wants_sound.value or not window.supports("AudioContext") { return }
  context = @audio else AudioContext()
  @audio = context
  if context.state != :running {
    await context.resume() catch _ { return }
  }
}

task chime_for_endings {
  loop {
    (before, was_visible) = (@progress, Window.is_visible())
    await until @progress != before
    after = @progress

    // What ended while the player was away is only found now, and it's too late to chime for it.
    if not was_visible or (after.at - before.at).ms() > longest_holdup_ms { continue }
    if after.rounds_closed != before.rounds_closed and after.rounds_closed > 0 {
      chime(after.rounds_closed % 10, 0.0)
    }

    if after.corals > before.corals {
      for note in 0..8 { chime(note + 2, 0.09 * F64(note)) }
    }
  }
}

fn chime(note: Int, delay: F64) {
  context = @audio else return

  // A context that isn't running would save up its notes, and play them all when it starts.
  if context.state != :running or not @wants_sound.value or not Window.is_visible() { return }
  start = context.current_time + delay
  semitones = scale[note % scale.size] + 12.0 * F64(note / scale.size)
  tone = OscillatorNode(context, frequency: 294.0 * (semitones / 12.0).exp2(), type: :sine)
  volume = GainNode(context)
  volume.gain.set_value_at_time(0.0, start)
  volume.gain.linear_ramp_to_value_at_time(0.14, start + 0.01)
  volume.gain.exponential_ramp_to_value_at_time(0.001, start + 1.2)
  tone.connect(volume)
  volume.connect(context.destination)
  tone.start(start)
  tone.stop(start + 1.2)
}

action toggle() {
  restart if running

  @wants_sound.set(not @wants_sound.value)
  await start_sound()
  chime(5, 0.0)
}

pub view SoundButton() {
  <button
    class="sound plain"
    aria-label="Sound"
    aria-pressed={@wants_sound.value}
    on.click={toggle()}
  >
    <Icon name={if @wants_sound.value { icons.volume_2 } else { icons.volume_x }}/>
  </button>
}

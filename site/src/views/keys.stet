// The keyboard's shortcuts.
import widgets/shortcuts { Command }
import ../rules/game { Move }
import ../session

pub const commands: List<Command<Move>> = [
  Command { id: :tap, label: "Stitch, or begin a round", keys: "s" },
  Command { id: :buy_whats_short, label: "Buy the next round's yarn", keys: "y" },
]

var listener = shortcuts.Listener()

// A key that's held down counts once, as a held mouse button does.
pub fn press(event: KeyEvent) {
  if @listener.press(event, commands) is some(move) and not event.repeat { session.play(move) }
}

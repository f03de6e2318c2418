// The sill's keyboard shortcuts.
import widgets/shortcuts { Command }
import ./rules/garden { PotNumber }
import ./state/day_clock
import ./state/game
import ./state/lens

pub type Action = tickle | play | faster | umbrella | watch(PotNumber)

pub const commands: List<Command<Action>> = [
  Command { id: :tickle, label: "Tickle the leaf under the lens", keys: "t" },
  Command { id: :play, label: "Open the window, pause or resume", keys: "p" },
  Command { id: :faster, label: "Go faster, or slow down again", keys: "f" },
  Command { id: :umbrella, label: "Put up or take down this plant's umbrella", keys: "u" },
  Command { id: :watch(0), label: "Look at the first pot", keys: "1" },
  Command { id: :watch(1), label: "Look at the second pot", keys: "2" },
  Command { id: :watch(2), label: "Look at the third pot", keys: "3" },
  Command { id: :watch(3), label: "Look at the fourth pot", keys: "4" },
]

var listener = shortcuts.Listener()

pub fn press(key: KeyEvent) {
  // A key that's held down would tickle a leaf to death.
  if key.repeat or game.garden.evening is not none { return }
  match @listener.press(key, commands) else return {
    :tickle => game.tickle(lens.middle_hair)
    :play => day_clock.play_or_pause()
    :faster => day_clock.toggle_speed()
    :umbrella => game.toggle_umbrella(lens.watched_pot)
    :watch(pot) => lens.watch_pot(pot)
  }
}

// The keyboard, which is how someone with wet hands works the board.
import widgets/shortcuts { Command }
import widgets/toasts
import ./evening
import ./pouring

pub type Key = pour_due | pour_tank(Int) | no_tank(Int) | undo | redo

// A tank's key is its number, which has to be one digit.
pub const last_with_key = 9

pub fn has_key(number: Int) -> Bool { 1 <= number <= last_with_key }

var listener = shortcuts.Listener()

const board_commands: List<Command<Key>> = [
  Command { id: Key.pour_due, label: "Begin the pour that's due", keys: "space" },
  Command { id: Key.undo, label: "Undo", keys: "mod+z" },
  Command { id: Key.redo, label: "Redo", keys: "mod+shift+z" },
]

pub live commands = board_commands + @tank_commands

live tank_commands = evening.plan.runs
  .filter(tank => not tank.is_done() and has_key(tank.card.number))
  .map(tank => tank_command(tank.card.number))

fn tank_command(number: Int) -> Command<Key> {
  Command { id: :pour_tank(number), label: "Move tank {number} to its next bath", keys: "{number}" }
}

// These aren't listed. They come last, so each gets its digit only if no tank has.
const spare_digits: List<Command<Key>> =
  List.filled_by(10, digit => Command { id: Key.no_tank(digit), label: "", keys: "{digit}" })

// Returns none if the key isn't one of the board's.
pub fn hear(event: KeyEvent) -> Key? {
  key = try @listener.press(event, @commands + spare_digits)

  // A key that's leaned on mustn't record each pour as it comes due.
  if not event.repeat { obey(key) }
  key
}

fn obey(key: Key) {
  match key {
    :pour_due => pouring.press_most_urgent()
    :pour_tank(number) => pouring.press(number)
    :no_tank(digit) => toasts.show(
      "{digit} moves no tank. Only unfinished tanks from 1 to {last_with_key} have keys."
    )
    :undo => evening.step_back()
    :redo => evening.step_forward()
  }
}

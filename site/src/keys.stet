// Playing by keyboard.
import widgets/shortcuts { Command }
import ./help
import ./lens
import ./looking
import ./play
import ./rules/hex { Hex }

pub type Deed = harden | sleep | undo | island | heights | ages | future | help

pub const commands: List<Command<Deed>> = [
  Command { id: :harden, label: "Let it harden", keys: "h" },
  Command { id: :sleep, label: "Sleep for a turn", keys: "s" },
  Command { id: :undo, label: "Undo", keys: "mod+z" },
  Command { id: :island, label: "Show the island", keys: "1" },
  Command { id: :heights, label: "Show heights", keys: "2" },
  Command { id: :ages, label: "Show ages", keys: "3" },
  Command { id: :future, label: "Show the future", keys: "4" },
  Command { id: :help, label: "How to play", keys: "?" },
]

var listener = shortcuts.Listener()

pub fn press_anywhere(event: KeyEvent) {
  deed = @listener.press(event, commands) else return

  // A key that's held a little too long mustn't sleep the game away, or unwind it.
  if event.repeat and deed != :undo { return }
  match deed {
    :harden => play.harden()
    :sleep => play.sleep_a_turn()
    :undo => if event.repeat { play.undo_in_turn() } else { play.undo() }
    :island => lens.toggle(:island)
    :heights => lens.toggle(:heights)
    :ages => lens.toggle(:ages)
    :future => lens.toggle(:future)
    :help => help.open()
  }
}

// The arrows move a cursor, which starts at the end of the flow.
pub fn press_on_island(event: KeyEvent) {
  if event.alt or event.ctrl or event.meta { return }
  cursor = looking.pointed else play.game.flow[play.game.flow.size - 1]
  place = play.game.tiles[cursor].place
  match event.key {
    "ArrowLeft" => move_to(Hex { ..place, q: place.q - 1 })
    "ArrowRight" => move_to(Hex { ..place, q: place.q + 1 })
    "ArrowUp" => move_to(in_row(place, place.r - 1))
    "ArrowDown" => move_to(in_row(place, place.r + 1))
    "Enter" | " " => if not event.repeat and looking.pointed is some(index) { play.choose(index) }
    else => return
  }

  event.prevent_default()
}

// No tile is due north or south of the next, so the cursor zigzags to keep to its column.
fn in_row(place: Hex, r: Int) -> Hex {
  Hex { q: place.q + place.r.floor_div(2) - r.floor_div(2), r }
}

fn move_to(place: Hex) {
  if play.game.tiles.find_where(tile => tile.place == place) is some(index) {
    looking.point_at(index)
  }
}

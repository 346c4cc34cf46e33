// What a change to the game ends, whichever key, button or tab it came from. Nothing else watches
// the journal.
import ./looking
import ./play
import ./press
import ./rules/journal { Change, Journal }
import ./rules/terrain { turn_count }

data Snapshot { journal: Journal, games_begun: Int, refusals: Int }

live now = Snapshot {
  journal: play.journal,
  games_begun: play.games_begun,
  refusals: play.refusals,
}

var noticed = @now

task notice {
  restart on @now

  if change_since(@noticed) is some(change) { follow(change, before: @noticed) }
  @noticed = @now
}

// In the journal, a restart after one move looks like Undo, and one after none looks like nothing.
// So a tab counts its own.
fn change_since(before: Snapshot) -> Change? {
  if @now.games_begun > before.games_begun { return :new_game }
  @now.journal.change_since(before.journal)
}

fn follow(change: Change, before: Snapshot) {
  // A refusal or a look back is about the game as it stood, so any change ends it. But one event of
  // a drag can lay a tile and be refused the next, and that refusal is newer than the change.
  if @now.refusals == before.refusals { play.end_refusal() }
  looking.stop_looking_back()

  // A press goes on only while the flow is being laid.
  if change is :turn_ended | :undone | :new_game { press.call_off() }

  // Once the future's turn has moved up, Undo leaves it there. Only a new game starts it again.
  looking.look_ahead(if change == :new_game { turn_count } else { looking.future_turn })
}

// What the player is looking at: which turn, and which tile. None of it is saved.
import ./lens
import ./paint/scene { Scene }
import ./play
import ./rules/terrain { turn_count }

// The tile under the pointer, or the keys' cursor.
pub var pointed: Int? = none

pub fn point_at(index: Int?) { @pointed = index }

// Once the game is over, the page can show the island after any number of turns.
var looking_back: Int? = none

pub live shown_turn = if play.game.is_over() and @looking_back is some(turn) {
  turn
} else {
  play.game.history.size
}

pub live turns_left = play.game.supplies.size - @shown_turn

pub live shown_tiles = if @shown_turn == play.game.history.size {
  play.game.tiles
} else {
  play.game.tiles_after(@shown_turn)
}

pub fn look_back(turn: Int) {
  watch.stop()
  @looking_back = turn
}

pub action watch() {
  restart if running

  for turn in 0..=play.game.history.size {
    @looking_back = turn
    await sleep(2s)
  }
}

pub fn stop_looking_back() {
  watch.stop()
  @looking_back = none
}

// The turn that the Future view shows. One that's over gives way to the current one.
var looking_ahead = turn_count

pub live future_turn = min(max(@looking_ahead, play.game.history.size + 1), turn_count)

pub fn look_ahead(turn: Int) {
  claim never uses Storage

  @looking_ahead = turn
}

// The pointer goes by this, which leaves out the future. So it does the same in the Future view,
// and a drag doesn't work out the future for each tile that it lays.
pub live scene = Scene {
  lens: lens.chosen,
  tiles: @shown_tiles,
  turns_done: @shown_turn,
  flow: play.game.flow,
  ember_tiles: play.ember_tiles,
  last_tile: play.game.last_tile(),
  hollow_ember_tiles: play.hollow_ember_tiles,
  pointed: @pointed,
}

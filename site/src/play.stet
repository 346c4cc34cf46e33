// The game that's being played, and all that the player can do to it.
import storage
import ./rules/flow { Obstacle }
import ./rules/journal { Journal, Move }
import ./rules/outlook
import ./rules/score
import ./rules/terrain { turn_count }
import ./rules/tile { Tile }
import ./rules/turn { after_turn }
import ./sound

live saved = storage.slot("journal", Journal { island: 1 })
live record = storage.slot("best-score", 0)

pub live best_score = @record.value
pub live journal = @saved.value
pub live island = @saved.value.island
pub live game = @saved.value.replay()
pub live can_undo = not @saved.value.moves.is_empty()

pub live openings = @game.openings()
pub live landings = @game.landings()

// If storage is full, the text that couldn't be read is still there after a move.
pub live is_save_unreadable = @saved.is_unreadable and not @saved.has_failed

// The island as it would be if the flow hardened now.
pub live forecast: List<Tile>? = if @game.can_harden() {
  after_turn(@game.tiles, @game.flow)
} else {
  none
}

// How the game would go without this flow. That's the same all turn, so a drag needn't wait for it.
live turn_start = @game.without_flow()
pub live asleep = outlook.of_sleeping(@turn_start)

pub live ahead = if @game.can_harden() { outlook.of(@game) } else { @asleep }

// The turn that the Future view shows. One that's over gives way to the current one.
var looking_ahead = turn_count

pub live future_turn = min(max(@looking_ahead, @game.history.size + 1), turn_count)

// Once the game is over, the page can show the island after any number of turns.
var looking_back: Int? = none

pub live shown_turn = if @game.is_over() and @looking_back is some(turn) {
  turn
} else {
  @game.history.size
}

pub live turns_left = @game.supplies.size - @shown_turn

pub live shown_tiles = if @shown_turn == @game.history.size {
  @game.tiles
} else {
  @game.tiles_after(@shown_turn)
}

// The tile under the pointer.
pub var pointed: Int? = none

// Why the lava wouldn't go where it was last sent, and the journal as it stood then.
pub var refusal: Obstacle? = none
var refused_in: Journal? = none

// A refusal or a look back is about the game as it stood, so any change ends it, from any tab.
task keep_up {
  restart on @saved.value

  // One event of a drag can lay a tile and be refused the next, before this gets to run.
  if @refused_in != @saved.value { @refusal = none }
  @looking_back = none
  watch.stop()
}

// The journal as follow_turn last saw it.
var followed = @saved.value

// Once the future's turn has moved up, Undo leaves it there. Another tab's new game starts it
// again.
task follow_turn {
  restart on @saved.value

  if @saved.value.is_begun_since(@followed) { @looking_ahead = turn_count }
  @looking_ahead = @future_turn
  @followed = @saved.value
}

pub fn look_ahead(turn: Int) {
  claim never uses Storage

  @looking_ahead = turn
}

pub fn point_at(index: Int?) { @pointed = index }

pub fn look_back(turn: Int) {
  watch.stop()
  @looking_back = turn
}

pub action watch() {
  restart if running

  for turn in 0..=@game.history.size {
    @looking_back = turn
    await sleep(2s)
  }
}

pub fn begin(number: Int) {
  @refusal = none
  @looking_ahead = turn_count

  // A slot skips a value that it seems to have, so island 1 alone wouldn't replace a damaged save.
  if @is_save_unreadable { @saved.set(Journal { island: 0 }) }
  @saved.set(Journal { island: number })
}

pub fn lay(target: Int) {
  if @game.is_over() { return }
  pour(:lay(target), target, @game.obstacle(target))
}

// Says why lava can't be laid on this tile.
pub fn refuse(target: Int) {
  if not @game.is_over() { answer(@game.obstacle(target)) }
}

// What a click, a tap or Enter does.
pub fn choose(target: Int) {
  if @game.is_over() { return }
  if @game.flow.has(target) {
    lift(target)
  } else if @game.lacks_lava_for(target) {
    pour(:move_last(target), target, @game.obstacle_to_move(target))
  } else {
    lay(target)
  }
}

// Makes a move that puts lava on `target`, unless there's an obstacle to tell of.
fn pour(move: Move, target: Int, obstacle: Obstacle?) {
  answer(obstacle)
  if obstacle is not none { return }
  @saved.change(it => it.add([move]))
  sound.pour(@game.tiles[target].height())
}

fn answer(obstacle: Obstacle?) {
  @refusal = obstacle
  if obstacle is not none { @refused_in = @saved.value }
}

fn lift(target: Int) {
  @refusal = none
  @saved.change(it => it.add([:lift(target)]))
}

pub fn harden() {
  if @game.can_harden() { end_turn(:harden) }
}

pub fn sleep_a_turn() {
  if not @game.is_over() { end_turn(:sleep) }
}

pub fn undo() { @saved.change(it => it.undo()) }

pub fn undo_in_turn() { @saved.change(it => it.undo_in_turn()) }

fn end_turn(move: Move) {
  @saved.change(it => it.add([move]))
  sound.end_turn(birds: score.count(@game.tiles, :honeycreepers))
  if @game.is_over() {
    total = score.total(@game.tiles)
    @record.change(it => it = max(it, total))
  }
}

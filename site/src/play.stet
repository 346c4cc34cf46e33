// The saved game, and each move that the player can make in it. looking.stet has what's being
// looked at, and changes.stet says what a move, an Undo or a new game ends.
import storage
import ./rules/flow { Obstacle }
import ./rules/journal { Journal, Move }
import ./rules/outlook
import ./rules/score
import ./rules/tile { Tile }
import ./rules/turn { after_turn }
import ./sound

live saved = storage.slot("journal", Journal { island: 1 })
live record = storage.slot("best-score", 0)

pub live best_score = @record.value
pub live journal = @saved.value
pub live island = @saved.value.island
pub live game = @saved.value.replay()
pub live can_undo = not @saved.value.moves.is_empty()

pub live ember_tiles = @game.ember_tiles()
pub live hollow_ember_tiles = @game.hollow_ember_tiles()

// If storage is full, the text that couldn't be read is still there after a move.
pub live is_save_unreadable = @saved.is_unreadable and not @saved.has_failed

// The island as it would be if the flow hardened now.
pub live forecast: List<Tile>? = if @game.can_harden() {
  after_turn(@game.tiles, @game.flow)
} else {
  none
}

// How the game would go without this flow. That's the same all turn, so a drag needn't wait for it.
live turn_start = @game.without_flow()
pub live outlook_if_asleep = outlook.of_sleeping(@turn_start)

// How the game would go if this turn ended now, and the volcano then slept to the end.
pub live outlook = if @game.can_harden() { outlook.of(@game) } else { @outlook_if_asleep }

// Why the lava wouldn't go where it was last sent.
pub var refusal: Obstacle? = none

// How many of each this tab has had. They tell changes.stet what the journal can't.
pub var refusals = 0
pub var games_begun = 0

pub fn begin(number: Int) {
  @games_begun += 1

  // A slot skips a value that it seems to have, so island 1 alone wouldn't replace a damaged save.
  if @is_save_unreadable { @saved.set(Journal { island: 0 }) }
  @saved.set(Journal { island: number })
}

pub fn lay(target: Int) {
  if @game.is_over() { return }
  pour(:lay(target), target, @game.obstacle(target))
}

// Says why lava can't be laid on this tile.
pub fn refuse(target: Int) {
  if not @game.is_over() { set_refusal(@game.obstacle(target)) }
}

// What a click, a tap or Enter does.
pub fn choose(target: Int) {
  if @game.is_over() { return }
  if @game.flow.has(target) {
    lift(target)
  } else if @game.lacks_lava_for(target) {
    pour(:move_last(target), target, @game.obstacle_to_move(target))
  } else {
    lay(target)
  }
}

// Makes a move that puts lava on `target`, unless there's an obstacle to tell of.
fn pour(move: Move, target: Int, obstacle: Obstacle?) {
  set_refusal(obstacle)
  if obstacle is not none { return }
  @saved.change(it => it.add([move]))
  sound.pour(@game.tiles[target].height())
}

fn set_refusal(obstacle: Obstacle?) {
  @refusal = obstacle
  if obstacle is not none { @refusals += 1 }
}

pub fn end_refusal() { @refusal = none }

fn lift(target: Int) {
  end_refusal()
  @saved.change(it => it.add([:lift(target)]))
}

pub fn harden() {
  if @game.can_harden() { end_turn(:harden) }
}

pub fn sleep_a_turn() {
  if not @game.is_over() { end_turn(:sleep) }
}

pub fn undo() { @saved.change(it => it.undo()) }

pub fn undo_in_turn() { @saved.change(it => it.undo_in_turn()) }

fn end_turn(move: Move) {
  @saved.change(it => it.add([move]))
  sound.end_turn(birds: score.count(@game.tiles, :honeycreepers))
  if @game.is_over() {
    total = score.total(@game.tiles)
    @record.change(it => it = max(it, total))
  }
}

// A game as the list of its moves. The page keeps only this, and gets the game by playing it again,
// so that neither Undo nor a doctored save can make an island that breaks the rules.
import json { Json }
import ./flow { after_lift }
import ./game { Game, may_lay, may_move }
import ./terrain

pub type Move = lay(Int) | lift(Int) | move_last(Int) | harden | sleep
pub Move is Json

pub data Journal { island: Int, moves: List<Move> = [] }
pub Journal is Json

// Returns false if the rules refuse the move.
fn make(edit game: Game, move: Move) -> Bool {
  spec before = old game
  claim if result { game != before } else { identical(game, before) }
  claim result == match move {
    :lay(target) => may_lay(before, target)
    :lift(target) => before.flow.has(target) and target != before.flow[0]
    :move_last(target) => may_move(before, target)
    :harden => before.can_harden()
    :sleep => not before.is_over()
  }

  // Each move does its own job. Game's claims say what island follows from that history.
  claim game.first_tiles == before.first_tiles and game.supplies == before.supplies
  claim if result {
    match move {
      :lay(target) => game.history == before.history and game.flow == before.flow + [target]
      :lift(target) => game.history == before.history
        and game.flow == after_lift(before.tiles, before.flow, target)
      :move_last(target) => game.history == before.history
        and game.last_tile() == target
        and every index: Int {
          game.flow.has(index)
            == (index == target or (before.flow.has(index) and before.last_tile() != index))
        }
      :harden => game.history == before.history + [before.flow] and game.flow == [before.flow[0]]
      :sleep => game.history == before.history + [List<Int>()] and game.flow == [before.flow[0]]
    }
  }

  match move {
    :lay(target) => game.lay(target)
    :lift(target) => game.lift(target)
    :move_last(target) => game.move_last(target)
    :harden => game.harden()
    :sleep => game.sleep()
  }
}

fn after_moves(take game: Game, moves: [Move]) -> Game {
  for move in moves { _ = make(edit game, move) }
  game
}

pub fn Journal.replay(self) -> Game {
  claim if @moves.is_empty() { result == terrain.new_game(@island) }

  after_moves(terrain.new_game(@island), @moves)
}

// Later moves don't affect how the earlier ones play.
proof fn begins_alike(start: Game, moves: [Move], more: [Move], count: Int) {
  require more.starts_with(moves) and 0 <= count <= moves.size
  require after_moves.given(start, moves).reaches(count)

  claim identical(
    after_moves.given(start, more).after(count).game,
    after_moves.given(start, moves).after(count).game,
  )

  if count > 0 { begins_alike(start, moves, more, count - 1) }
}

// Adds those of the moves that the rules allow.
pub fn Journal.add(edit self, moves: [Move]) {
  claim @island == old @island and @moves.starts_with(old @moves)

  var game = @replay()
  for move in moves {
    if make(edit game, move) { @moves.push(move) }
  }
}

pub fn Journal.undo(edit self) {
  claim @island == old @island and @moves == (old @moves)[..max(old @moves.size - 1, 0)]

  _ = @moves.pop()
}

// Takes back the last move, unless that ended a turn.
pub fn Journal.undo_in_turn(edit self) {
  claim @island == old @island and (old @moves).starts_with(@moves)
  claim every move in (old @moves)[@moves.size..] { move != :harden and move != :sleep }
  claim if (old @moves).last() is some(:lay(_) | :lift(_) | :move_last(_)) {
    @moves.size == old @moves.size - 1
  }

  if @moves.last() is some(:lay(_) | :lift(_) | :move_last(_)) { @undo() }
}

// The flow changes when tiles are laid, lifted or moved.
pub type Change = flow_changed | turn_ended | undone | new_game

// What has become of the earlier journal, if anything. It's a new game only if no move or Undo
// could have made this of it.
pub fn Journal.change_since(self, earlier: Journal) -> Change? {
  if @island != earlier.island or (@moves.is_empty() and earlier.moves.size > 1) {
    return :new_game
  }

  if not @moves.starts_with(earlier.moves) { return :undone }
  added = @moves[earlier.moves.size..]
  if added.is_empty() { return none }
  if added.any(move => move is :harden | :sleep) { :turn_ended } else { :flow_changed }
}

// A move is written down just when it changes the game, and the journal then plays as the game with
// that move made. Only the prover needs this.
pub fn add_writes_down(before: Journal, move: Move) -> Bool {
  claim result

  var game = before.replay(), journal = copy before
  is_made = make(edit game, move)
  journal.add([move])
  prove is_made == (game != before.replay())
  prove journal.moves == if is_made { before.moves + [move] } else { before.moves }
  if game == before.replay() { return journal == before }
  proof begins_alike(
    terrain.new_game(before.island),
    before.moves,
    journal.moves,
    before.moves.size,
  )
  journal.moves == before.moves + [move] and journal.replay() == game
}

// Either a move leaves no trace, or one Undo gives the game as it was. Only the prover needs this.
pub fn undo_takes_back(before: Journal, move: Move) -> Bool {
  claim result

  var journal = copy before
  journal.add([move])
  if journal != before { journal.undo() }
  journal == before and journal.replay() == before.replay()
}

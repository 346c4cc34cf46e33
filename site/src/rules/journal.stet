// A game as the list of its moves. The page keeps only this, and gets the game by playing it again,
// so that neither Undo nor a doctored save can make an island that breaks the rules.
import json { Json }
import ./game { Game }
import ./terrain

pub type Move = lay(Int) | lift(Int) | harden | sleep
pub Move is Json

pub data Journal { island: Int, moves: List<Move> = [] }
pub Journal is Json

// Returns false if the rules refuse the move.
fn make(edit game: Game, move: Move) -> Bool {
  match move {
    :lay(target) => game.lay(target)
    :lift(target) => game.lift(target)
    :harden => game.harden()
    :sleep => game.sleep()
  }
}

pub fn Journal.replay(self) -> Game {
  var game = terrain.new_game(@island)
  for move in @moves { _ = make(edit game, move) }
  game
}

// Adds those of the moves that the rules allow.
pub fn Journal.add(edit self, moves: [Move]) {
  var game = @replay()
  for move in moves {
    if make(edit game, move) { @moves.push(move) }
  }
}

pub fn Journal.undo(edit self) { _ = @moves.pop() }

// Either a move leaves no trace, or one Undo gives the game as it was. Only the prover needs this.
pub fn undo_takes_back(before: Journal, move: Move) -> Bool {
  claim result

  var journal = copy before
  journal.add([move])
  if journal != before { journal.undo() }
  journal == before and journal.replay() == before.replay()
}

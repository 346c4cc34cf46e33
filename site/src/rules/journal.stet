// A game as the list of its moves. The page keeps only this, and gets the game by playing it again,
// so that neither Undo nor a doctored save can make an island that breaks the rules.
import json { Json }
import ./game { Game }
import ./terrain

pub type Move = lay(Int) | harden | sleep
pub Move is Json

pub data Journal { island: Int, moves: List<Move> = [] }
pub Journal is Json

// Returns false if the rules refuse the move.
fn make(edit game: Game, move: Move) -> Bool {
  match move {
    :lay(target) => game.lay(target)
    :harden => game.harden()
    :sleep => game.sleep()
  }
}

pub fn Journal.replay(self) -> Game {
  var game = terrain.new_game(@island)
  for move in @moves { _ = make(edit game, move) }
  game
}

// Adds those of the moves that the rules allow.
pub fn Journal.add(edit self, moves: [Move]) {
  var game = @replay()
  for move in moves {
    if make(edit game, move) { @moves.push(move) }
  }
}

pub fn Journal.undo(edit self) { _ = @moves.pop() }

// Takes a tile out of the flow that's being laid, along with any that lava can no longer reach.
pub fn Journal.lift(edit self, target: Int) {
  var game = @replay()
  if not game.lift(target) { return }
  turn_start = (@moves.find_last_where(move => move is not :lay(_)) else -1) + 1
  @moves.truncate(turn_start)
  @add(game.flow[1..].map(index => Move.lay(index)))
}

// How the game would go if this turn ended now, and the volcano then slept to the end.
import ./game { Game }
import ./score
import ./tile { Cover, Tile }
import ./turn { after_turn }

pub type Outlook {
  // The turn that's being played, counting from 1.
  pub readonly first_turn: Int,
  // The flow that ends that turn, which is empty if the volcano sleeps.
  pub readonly covered: List<Int>,
  // The island after that turn, and after each later one.
  islands: List<List<Tile>>,
}

// The flow hardens if it can. A game that's over has no outlook.
pub fn of(game: Game) -> Outlook? {
  if game.can_harden() { play_out(game, game.flow) } else { of_sleeping(game) }
}

pub fn of_sleeping(game: Game) -> Outlook? {
  if game.is_over() { none } else { play_out(game, []) }
}

fn play_out(game: Game, covered: [Int]) -> Outlook {
  first_turn = game.history.size + 1
  var islands: List<List<Tile>> = [after_turn(game.tiles, covered)]
  for _ in first_turn..game.supplies.size {
    islands.push(after_turn(islands[islands.size - 1], []))
  }

  Outlook { first_turn, covered, islands }
}

pub fn Outlook.last_turn(self) -> Int { @first_turn + @islands.size - 1 }

pub fn Outlook.after(self, turn: Int) -> [Tile] { @islands[turn - @first_turn] }

pub fn Outlook.final_score(self) -> Int { score.total(@after(@last_turn())) }

// The first turn at whose end this tile has the plant, if it ever does.
pub fn Outlook.arrival(self, index: Int, plant: Cover) -> Int? {
  @first_turn + try @islands.find_where(tiles => tiles[index].cover.stage >= plant.stage)
}

// The tiles that the flow spares, but that are at an earlier stage after this turn than without it.
pub fn Outlook.set_back(self, asleep: Outlook, turn: Int) -> List<Int> {
  (poured, slept) = (@after(turn), asleep.after(turn))
  List
    .filled_by(poured.size, index => index)
    .filter(
      index => not @covered.has(index) and poured[index].cover.stage < slept[index].cover.stage
    )
}

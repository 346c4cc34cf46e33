// How the game would go if this turn ended now, and the volcano then slept to the end.
import ./game { Game }
import ./score
import ./tile { Cover, Tile }
import ./turn { after_turn, next_island }

pub type Outlook {
  // The turn that's being played, counting from 1.
  pub readonly first_turn: Size,
  // The flow that ends that turn, which is empty if the volcano sleeps.
  pub readonly covered: List<Int>,
  // The island after that turn, and after each later one.
  islands: List<List<Tile>>,
}
  claim @islands.size > 0 and every tiles in @islands { tiles.size == @islands[0].size }
  claim every i in 1..@islands.size { @islands[i] == next_island(@islands[i - 1], []) }

// The flow hardens if it can. A game that's over has no outlook.
pub fn of(game: Game) -> Outlook? {
  claim (result is none) == game.is_over()
  claim if result is some(ahead) {
    ahead.covered == if game.can_harden() { game.flow } else { List<Int>() }
  }

  if game.can_harden() { play_out(game, game.flow) } else { of_sleeping(game) }
}

pub fn of_sleeping(game: Game) -> Outlook? {
  claim (result is none) == game.is_over()

  if game.is_over() { none } else { play_out(game, []) }
}

fn play_out(game: Game, covered: [Int]) -> Outlook {
  proved require not game.is_over()

  claim result.first_turn == game.history.size + 1 and result.covered == covered
  claim result.islands.size == game.supplies.size - game.history.size
  claim result.islands[0] == next_island(game.tiles, covered)

  first_turn = Size(game.history.size + 1)
  var islands: List<List<Tile>> = [after_turn(game.tiles, covered)]
  for _ in first_turn..game.supplies.size {
    islands.push(after_turn(islands[islands.size - 1], []))
  }

  Outlook { first_turn, covered, islands }
}

pub fn Outlook.last_turn(self) -> Int { @first_turn + @islands.size - 1 }

pub fn Outlook.after(self, turn: Int) -> [Tile] { @islands[turn - @first_turn] }

pub fn Outlook.final_score(self) -> Int { score.total(@after(@last_turn())) }

// The first turn at whose end this tile has the plant, if it ever does.
pub fn Outlook.arrival(self, index: Int, plant: Cover) -> Int? {
  require 0 <= index < @islands[0].size

  claim if result is some(turn) {
    @first_turn <= turn <= @last_turn() and @after(turn)[index].cover.stage >= plant.stage
  }

  claim every turn in @first_turn..=@last_turn() {
    if @after(turn)[index].cover.stage >= plant.stage { result is some(first) and first <= turn }
  }

  @first_turn + try @islands.find_where(tiles => tiles[index].cover.stage >= plant.stage)
}

// The tiles that the flow spares, but that are at an earlier stage after this turn than without it.
pub fn Outlook.set_back(self, asleep: Outlook, turn: Int) -> List<Int> {
  claim result.all_distinct(index => index)
  claim every index: Int {
    result.has(index)
      == (0 <= index < @after(turn).size
        and not @covered.has(index)
        and @after(turn)[index].cover.stage < asleep.after(turn)[index].cover.stage)
  }

  (poured, slept) = (@after(turn), asleep.after(turn))
  List
    .filled_by(poured.size, index => index)
    .filter(
      index => not @covered.has(index) and poured[index].cover.stage < slept[index].cover.stage
    )
}

// Really plays a game on as far as `turn`, and finds the island and the final score that its
// outlook gave. Without `keeps_flow`, it sleeps now. Only the prover needs this.
pub fn comes_true(before: Game, keeps_flow: Bool, turn: Int) -> Bool {
  require before.history.size < turn <= before.supplies.size

  claim result

  var game = copy before
  ahead =
    (if keeps_flow { of(before) } else { of_sleeping(before.without_flow()) }) else return false
  if not (keeps_flow and game.harden()) { _ = game.sleep() }
  while game.history.size < turn {
    invariant game.supplies == before.supplies and ahead.first_turn <= game.history.size <= turn
    invariant game.tiles == ahead.islands[game.history.size - ahead.first_turn]

    _ = game.sleep()
  }

  game.tiles == ahead.after(turn)
    and (ahead.first_turn, ahead.last_turn()) == (before.history.size + 1, before.supplies.size)
    and (not game.is_over() or score.total(game.tiles) == ahead.final_score())
}

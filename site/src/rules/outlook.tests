import random
import ./samples { index_of, played_out, random_game }
import ./terrain

test "an outlook comes true in every turn" (island: u16, luck: u16, keeps_flow: Bool) {
  var rng = random.new(luck)
  game = random_game(island, edit rng)
  ahead = (if keeps_flow { of(game) } else { of_sleeping(game) }) else panic("the game is over")
  ended = played_out(game, keeps_flow)
  expect (ahead.first_turn, ahead.last_turn()) == (game.history.size + 1, 14)
  expect ahead.covered == ended.history[game.history.size]
  for turn in ahead.first_turn..=14 { expect ahead.after(turn) == ended.tiles_after(turn) }
  expect ahead.final_score() == score.total(ended.tiles)
}

test "a flow counts only once it can harden, and a finished game has no outlook" {
  var game = terrain.new_game(1)
  for q in 1..=3 { expect game.lay(index_of(q, 0)) }
  expect of(game) == of_sleeping(game) and of(game)?.final_score() == 140
  expect game.lay(index_of(4, 0))
  expect of(game)?.final_score() == 142 and of_sleeping(game)?.final_score() == 140
  ended = played_out(game, true)
  expect of(ended) is none and of_sleeping(ended) is none
}

test "the tiles set back are the spared ones that really fall behind" (island: u16, luck: u16) {
  var rng = random.new(luck)
  game = random_game(island, edit rng)
  (some(ahead), some(asleep)) = (of(game), of_sleeping(game)) else panic("the game is over")
  (poured, slept) = (played_out(game, true), played_out(game, false))
  for turn in game.history.size + 1..=14 {
    (with_flow, without) = (poured.tiles_after(turn), slept.tiles_after(turn))
    var behind = List<Int>()
    for index, tile in with_flow {
      is_spared = tile.age == without[index].age
      if is_spared and tile.cover != without[index].cover { behind.push(index) }
    }

    expect ahead.set_back(asleep, turn) == behind
  }
}

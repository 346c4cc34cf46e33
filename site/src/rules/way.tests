import random
import ../referee
import ./hex { Hex }
import ./samples { lay_at_random, row }
import ./terrain

test "a way needs each tile crossed, and enough lava for all of it" {
  tiles = row([5, 4, 3, -2])
  expect way_to(Game(tiles, [4]), [], 1) == [1]
  expect way_to(Game(tiles, [4]), [2, 1], 3) == [1, 2, 3]
  expect way_to(Game(tiles, [4]), [1, 3], 3) is none
  expect way_to(Game(tiles, [3]), [1, 2], 3) is none
}

test "a way can end on old forest, but never runs through it" {
  var tiles = row([5, 4, 3, -1])
  tiles[2].cover = :old_forest
  expect way_to(Game(tiles, [9]), [1, 2, 3], 2) == [1, 2]
  expect way_to(Game(tiles, [9]), [1, 2, 3], 3) is none
}

test "the shortest way counts, even where a longer one would take less lava" {
  round = [Hex { q: 0, r: 1 }, Hex { q: 1, r: 1 }].map(place => Tile { place, elevation: 3 })
  tiles = row([5, -3, -1]) + round
  expect way_to(Game(tiles, [4]), [1, 3, 4], 2) == [1, 2]
  expect way_to(Game(tiles, [3]), [1, 3, 4], 2) is none
  expect way_to(Game(tiles, [3]), [3, 4], 2) == [3, 4, 2]
}

test "a way is as short and as cheap as the model's, and is missing just when that is" (luck: u16) {
  var rng = random.new(luck)
  var tiles =
    terrain.new_game(luck).tiles.filter(tile => tile.place.distance(Hex { q: 0, r: 0 }) <= 4)
  for edit tile in tiles {
    if not tile.is_vent() and rng.below(3) == 0 { tile.elevation = rng.below(10) - 3 }
  }

  var game = Game(tiles, [Size(rng.below(20))])
  lay_at_random(edit game, rng.below(40), edit rng)
  crossed = List.filled_by(Size(rng.below(150)), _ => rng.below(tiles.size))
  target = rng.below(tiles.size)
  if game.flow.has(target) { return }
  (count, lava) = referee.best_way(game, crossed, target) else (0, Int.max_value())
  way = way_to(game, crossed, target)
  expect (way is none) == (lava > game.lava_left())
  found = way else return
  expect (found.size, lava_used(tiles, found)) == (count, lava) and found.last() == target
  for index in found {
    expect index == target or (crossed.has(index) and tiles[index].cover != :old_forest)
    expect game.lay(index)
  }
}

// The tiles that a drag lays, to get lava onto one that it aims at.
import ./flow { feeds, is_fed, is_on_map, lava_in, lava_used }
import ./game { Game, may_lay }
import ./tile { Tile }

// Each tile of a way feeds the next, up to the target. The others were crossed, and aren't forest.
spec fn is_way(game: Game, crossed: [Int], target: Int, way: [Int]) -> Bool {
  is_on_map(game.tiles, way)
    and way.last() == target
    and every i in 1..way.size { feeds(game.tiles[way[i - 1]], game.tiles[way[i]]) }
    and every index in way {
      not game.flow.has(index)
        and (index == target or (crossed.has(index) and game.tiles[index].cover != :old_forest))
    }
}

// The fewest tiles that take the flow onto `target`, which comes last. Of two ways that are as
// short, it's the one that takes less lava. It's none if there's no way, or too little lava for it.
pub fn way_to(game: Game, crossed: [Int], target: Int) -> List<Int>? {
  require 0 <= target < game.tiles.size and not game.flow.has(target)

  claim if result is some(way) {
    is_way(game, crossed, target, way)
      and is_fed(game.tiles, game.flow, way[0])
      and lava_in(game.tiles, way) <= game.lava_left()
  }

  // So a drag is refused only where a click would be.
  claim if may_lay(game, target) { result is some(way) and way == [target] }

  tiles = game.tiles
  var spare = List
    .filled_by(tiles.size, index => index)
    .filter(
      index => crossed.has(index)
        and tiles[index].cover != :old_forest
        and index != target
        and not game.flow.has(index)
    )

  // This works back from the target, and each round makes the ways one tile longer.
  var ways: List<List<Int>> = [[target]]
  while not ways.is_empty() {
    invariant every way in ways { is_way(game, crossed, target, way) }
    invariant every index in spare {
      0 <= index < tiles.size
        and crossed.has(index)
        and tiles[index].cover != :old_forest
        and not game.flow.has(index)
    }

    invariant if may_lay(game, target) { ways.size == 1 and ways[0] == [target] }

    if cheapest(tiles, ways.filter(way => is_fed(tiles, game.flow, way[0]))) is some(way) {
      return if lava_used(tiles, way) <= game.lava_left() { way } else { none }
    }

    ways = spare.filter_map(index => way_from(tiles, index, ways))
    spare.retain(index => not ways.any(way => way[0] == index))
  }

  none
}

// Puts this tile in front of the cheapest of the ways that it feeds.
fn way_from(tiles: [Tile], index: Int, ways: [List<Int>]) -> List<Int>? {
  [index] + try cheapest(tiles, ways.filter(way => feeds(tiles[index], tiles[way[0]])))
}

fn cheapest(tiles: [Tile], ways: [List<Int>]) -> List<Int>? {
  ways.min_by(way => lava_used(tiles, way))
}

// The tiles that a drag lays, to get lava onto one that it aims at.
import ./flow { feeds, is_fed, lava_used }
import ./game { Game }
import ./tile { Tile }

// The fewest tiles that take the flow onto `target`, which comes last. Of two ways that are as
// short, it's the one that takes less lava. It's none if there's no way, or too little lava for it.
pub fn way_to(game: Game, crossed: [Int], target: Int) -> List<Int>? {
  require 0 <= target < game.tiles.size and not game.flow.has(target)

  tiles = game.tiles
  var spare = List
    .filled_by(tiles.size, index => index)
    .filter(
      index => crossed.has(index)
        and tiles[index].cover != :old_forest
        and index != target
        and not game.flow.has(index)
    )

  // This works back from the target, and each round makes the ways one tile longer.
  var ways: List<List<Int>> = [[target]]
  while not ways.is_empty() {
    if cheapest(tiles, ways.filter(way => is_fed(tiles, game.flow, way[0]))) is some(way) {
      return if lava_used(tiles, way) <= game.lava_left() { way } else { none }
    }

    ways = spare.filter_map(index => way_from(tiles, index, ways))
    spare.retain(index => not ways.any(way => way[0] == index))
  }

  none
}

// Puts this tile in front of the cheapest of the ways that it feeds.
fn way_from(tiles: [Tile], index: Int, ways: [List<Int>]) -> List<Int>? {
  [index] + try cheapest(tiles, ways.filter(way => feeds(tiles[index], tiles[way[0]])))
}

fn cheapest(tiles: [Tile], ways: [List<Int>]) -> List<Int>? {
  ways.min_by(way => lava_used(tiles, way))
}

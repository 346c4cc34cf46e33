// What a turn does to the island: the lava hardens, the rest of the rock ages, and plants spread.
import ./growth { grow, may_arrive }
import ./tile { Cover, Tile }

// Lava leaves bare rock, one step higher than what it ran over. The crater keeps its height, so a
// channel that's used again and again ends up too high to enter.
fn buried(tile: Tile) -> Tile {
  elevation = if tile.is_vent() and tile.is_land() { tile.elevation } else { tile.height() + 1 }
  Tile { place: tile.place, elevation, age: 0, cover: :bare }
}

fn aged(tile: Tile) -> Tile { Tile { ..tile, age: tile.age + 1 } }

// The tiles that this flow spares, and which can still be parents.
pub fn survivors(tiles: [Tile], flow: [Int]) -> List<Tile> {
  var spared = List<Tile>()
  for index, tile in tiles {
    if not flow.has(index) { spared.push(tile) }
  }

  spared
}

// The island once the flow has cooled, and before anything has grown.
fn cooled(tiles: [Tile], flow: [Int]) -> List<Tile> {
  List.filled_by(tiles.size, i => if flow.has(i) { buried(tiles[i]) } else { aged(tiles[i]) })
}

// The flow is empty for a turn in which the volcano sleeps.
pub fn after_turn(tiles: [Tile], flow: [Int]) -> List<Tile> {
  claim result.size == tiles.size
  claim every i, tile in tiles { result[i].place == tile.place }
  claim every i, tile in tiles {
    result[i].age == if flow.has(i) { 0 } else { tile.age + 1 }
  }

  // Land is never lost, and only lava makes more.
  claim every i, tile in tiles { result[i].is_land() == (tile.is_land() or flow.has(i)) }

  // Nothing survives the lava, and it harms nothing that it doesn't cover.
  claim every i, tile in tiles {
    if flow.has(i) {
      result[i].cover == :bare
    } else {
      result[i].elevation == tile.elevation and result[i].cover.stage >= tile.cover.stage
    }
  }

  // Old forest stands until it's covered, and never comes back.
  claim every i, tile in tiles {
    (result[i].cover == :old_forest) == (tile.cover == :old_forest and not flow.has(i))
  }

  // A new plant is the next in order, on rock that's old enough, with a surviving parent in range.
  claim every i, tile in result {
    if not flow.has(i) and tile.cover != tiles[i].cover {
      tile.cover.stage == tiles[i].cover.stage + 1
        and tile.age >= tile.cover.min_age
        and any j, parent in tiles {
          not flow.has(j)
            and parent.cover.stage >= tile.cover.stage
            and parent.place.distance(tile.place) <= tile.cover.range
        }
    }
  }

  // And the next plant never fails to arrive where it may.
  claim every i, tile in cooled(tiles, flow) {
    every plant: Cover {
      if may_arrive(cooled(tiles, flow), tile, plant) { result[i].cover == plant }
    }
  }

  grow(cooled(tiles, flow))
}

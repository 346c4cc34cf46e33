// What a turn does to the island: the lava hardens, the rest of the rock ages, and plants spread.
import ./growth { grow }
import ./hex { steps_between }
import ./tile { Cover, Tile }

// Lava leaves bare rock, one step higher than what it ran over. The crater keeps its height, so a
// channel that's used again and again ends up too high to enter.
fn buried(tile: Tile) -> Tile {
  elevation = if tile.is_vent() and tile.is_land() { tile.elevation } else { tile.height() + 1 }
  Tile { place: tile.place, elevation, age: 0, cover: :bare }
}

fn aged(tile: Tile) -> Tile { Tile { ..tile, age: tile.age + 1 } }

// The tiles that this flow spares, and which can still be parents.
pub fn survivors(tiles: [Tile], flow: [Int]) -> List<Tile> {
  var spared = List<Tile>()
  for index, tile in tiles {
    if not flow.has(index) { spared.push(tile) }
  }

  spared
}

// The island once the flow has cooled, and before anything has grown.
fn cooled(tiles: [Tile], flow: [Int]) -> List<Tile> {
  List.filled_by(tiles.size, i => if flow.has(i) { buried(tiles[i]) } else { aged(tiles[i]) })
}

// A plant is due on spared land outside the crater if it's the next in order, the rock will be old
// enough when the turn ends, and a parent that the flow spares is in range. This looks at the
// island before the turn, and calls none of the code that it judges.
pub spec fn is_due(tiles: [Tile], flow: [Int], index: Int, plant: Cover) -> Bool {
  tile = tiles[index]
  not flow.has(index)
    and tile.elevation > 0
    and (tile.place.q, tile.place.r) != (0, 0)
    and plant != :old_forest
    and plant.stage == tile.cover.stage + 1
    and tile.age + 1 >= plant.min_age
    and any j, parent in tiles {
      not flow.has(j)
        and parent.cover.stage >= plant.stage
        and steps_between(parent.place, tile.place) <= plant.range
    }
}

// A whole turn, for proofs about many of them, which need one that can't overflow.
pub spec fn next_island(tiles: [Tile], flow: [Int]) -> [Tile] {
  range_list(0, tiles.size).map(index => next_tile(tiles, flow, index))
}

spec fn next_tile(tiles: [Tile], flow: [Int], index: Int) -> Tile {
  tile = tiles[index]
  if not flow.has(index) {
    arrival = Cover.all.first_where(plant => is_due(tiles, flow, index, plant))
    return Tile { ..tile, age: one_more(tile.age), cover: arrival else tile.cover }
  }

  rock = Tile { ..tile, age: 0, cover: :bare }
  if tile.elevation <= 0 { return Tile { ..rock, elevation: 1 } }
  if tile.is_vent() { rock } else { Tile { ..rock, elevation: one_more(tile.elevation) } }
}

// A Tile has to hold the result. At that limit after_turn panics, so no claim rests on it.
spec fn one_more(number: Int) -> Int { min(number + 1, Int.max_value()) }

// The flow is empty for a turn in which the volcano sleeps.
pub fn after_turn(tiles: [Tile], flow: [Int]) -> List<Tile> {
  claim result == next_island(tiles, flow)
  claim result.size == tiles.size
  claim every i, tile in tiles { result[i].place == tile.place }
  claim every i, tile in tiles {
    result[i].age == if flow.has(i) { 0 } else { tile.age + 1 }
  }

  // Land is never lost, and only lava makes more.
  claim every i, tile in tiles {
    (result[i].elevation > 0) == (tile.elevation > 0 or flow.has(i))
  }

  // Lava makes land of height 1 from the sea, and raises any land but the crater by one step.
  claim every i, tile in tiles {
    if flow.has(i) and tile.elevation <= 0 { result[i].elevation == 1 }
  }

  claim every i, tile in tiles {
    if flow.has(i) and tile.elevation > 0 {
      result[i].elevation - tile.elevation == if tile.is_vent() { 0 } else { 1 }
    }
  }

  // Nothing survives the lava, and it harms nothing that it doesn't cover.
  claim every i, tile in tiles {
    if flow.has(i) {
      result[i].cover == :bare
    } else {
      result[i].elevation == tile.elevation and result[i].cover.stage >= tile.cover.stage
    }
  }

  // Old forest stands until it's covered, and never comes back.
  claim every i, tile in tiles {
    (result[i].cover == :old_forest) == (tile.cover == :old_forest and not flow.has(i))
  }

  // A plant arrives only where it's due, and it always does arrive there.
  claim every i, tile in tiles {
    flow.has(i) or result[i].cover == tile.cover or is_due(tiles, flow, i, result[i].cover)
  }

  claim every i in 0..tiles.size {
    every plant: Cover {
      if is_due(tiles, flow, i, plant) { result[i].cover == plant }
    }
  }

  grow(cooled(tiles, flow))
}

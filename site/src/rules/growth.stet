// How plants spread. Every tile looks at the island as it stood before any of them grew, so a
// seedling can't be a parent in the turn that it arrives.
import ./hex { Hex }
import ./tile { Cover, Tile, successor }

// Whether this tile has the plant, and is near enough to seed it at `place`.
pub fn is_parent(tile: Tile, plant: Cover, place: Hex) -> Bool {
  tile.cover.stage >= plant.stage and tile.place.distance(place) <= plant.range
}

// The nearest tile that has this plant, whether or not it's in range.
pub fn nearest_source(tiles: [Tile], plant: Cover, place: Hex) -> Tile? {
  tiles.filter(tile => tile.cover.stage >= plant.stage).min_by(tile => tile.place.distance(place))
}

// The plant that this tile is waiting for. Nothing grows in the sea or in the crater.
pub fn next_plant(tile: Tile) -> Cover? {
  if tile.is_sea() or tile.is_vent() { return none }
  successor(tile.cover)
}

// The brief's rule for plants, written out apart from the code that follows it.
pub spec fn may_arrive(tiles: [Tile], tile: Tile, plant: Cover) -> Bool {
  tile.is_land()
    and not tile.is_vent()
    and plant != :old_forest
    and plant.stage == tile.cover.stage + 1
    and tile.age >= plant.min_age
    and any parent in tiles {
      parent.cover.stage >= plant.stage and parent.place.distance(tile.place) <= plant.range
    }
}

fn next_cover(tiles: [Tile], tile: Tile) -> Cover {
  claim result == tile.cover or may_arrive(tiles, tile, result)
  claim every plant: Cover {
    if may_arrive(tiles, tile, plant) { result == plant }
  }

  plant = next_plant(tile) else return tile.cover
  if tile.age < plant.min_age { return tile.cover }
  if tiles.any(parent => is_parent(parent, plant, tile.place)) { plant } else { tile.cover }
}

pub fn grow(tiles: [Tile]) -> List<Tile> {
  claim result.size == tiles.size
  claim every i, tile in tiles { result[i] == Tile { ..tile, cover: result[i].cover } }

  // A plant arrives only where it may, and it always does arrive there.
  claim every i, tile in tiles {
    result[i].cover == tile.cover or may_arrive(tiles, tile, result[i].cover)
  }

  claim every i, tile in tiles {
    every plant: Cover {
      if may_arrive(tiles, tile, plant) { result[i].cover == plant }
    }
  }

  tiles.map(tile => Tile { ..tile, cover: next_cover(tiles, tile) })
}

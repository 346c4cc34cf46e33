// What an island is worth: its size, its old forest, and the wildlife that comes where several
// stages of growth stand side by side.
import ./hex { steps_between }
import ./tile { Tile, plants }

pub table Prize | label: Str      | points: Int | rule: Str {
  land          | "Land"          | 2           | "for each tile above the sea"
  old_forest    | "Old forest"    | 5           | "for each tile still standing"
  butterflies   | "Butterflies"   | 2           | "where three stages of growth meet"
  honeycreepers | "Honeycreepers" | 6           | "where all four stages meet"
}

// README.md's scoring, written out apart from the code and its table.
spec fn worth(tiles: [Tile]) -> Int {
  worth_of(tiles, :land)
    + worth_of(tiles, :old_forest)
    + worth_of(tiles, :butterflies)
    + worth_of(tiles, :honeycreepers)
}

spec fn worth_of(tiles: [Tile], prize: Prize) -> Int {
  match prize {
    :land => 2 * tiles.count(tile => tile.elevation > 0)
    :old_forest => 5 * tiles.count(tile => tile.cover == :old_forest)
    :butterflies => 2 * tiles.count(tile => tile.cover != :bare and stages_around(tiles, tile) == 3)
    :honeycreepers =>
      6 * tiles.count(tile => tile.cover != :bare and stages_around(tiles, tile) == 4)
  }
}

spec fn stages_around(tiles: [Tile], tile: Tile) -> Int {
  [1, 2, 3, 4].count(stage => any other in tiles {
    other.cover.stage == stage and steps_between(other.place, tile.place) <= 1
  })
}

// How many of the four stages grow on this tile and the six around it.
pub fn variety(tiles: [Tile], tile: Tile) -> Int {
  claim result == stages_around(tiles, tile)

  around = tiles.filter(other => other.place.distance(tile.place) <= 1)
  plants.count(plant => around.any(other => other.cover.stage == plant.stage))
}

// The wildlife that lives on this tile. None lives on bare rock.
pub fn wildlife(tiles: [Tile], tile: Tile) -> Prize? {
  if tile.cover == :bare { return none }
  match variety(tiles, tile) {
    3 => :butterflies
    4 => :honeycreepers
    else => none
  }
}

// How many tiles win this prize.
pub fn count(tiles: [Tile], prize: Prize) -> Int {
  claim result * prize.points == worth_of(tiles, prize)

  match prize {
    :land => tiles.count(tile => tile.is_land())
    :old_forest => tiles.count(tile => tile.cover == :old_forest)
    :butterflies | :honeycreepers => tiles.count(tile => wildlife(tiles, tile) == prize)
  }
}

pub fn total(tiles: [Tile]) -> Int {
  claim result == worth(tiles)

  Prize.all.sum(prize => count(tiles, prize) * prize.points)
}

// Flows laid at random score about 300, and a search that looks ahead scores about 420.
pub table Rank | title: Str           | from: Int {
  cinder       | "Lonely cinder"      | 0
  shore        | "Lichen shore"       | 250
  coast        | "Fern coast"         | 310
  garden       | "Garden in the sea"  | 360
  birdsong     | "Island of birdsong" | 410
}

pub fn rank(points: Int) -> Rank { Rank.all.last_where(it => it.from <= points) else :cinder }

pub fn next_rank(points: Int) -> Rank? { Rank.all.first_where(it => it.from > points) }

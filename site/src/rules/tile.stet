// One tile of land or sea, and what can grow on it.
import ./hex { Hex }

// What a tile wears. Each stage keeps the earlier ones beneath it, so a forest has lichen, ferns
// and shrubs too. A plant needs rock that's `min_age` turns old, and a parent within `range` tiles.
pub table Cover | label: Str   | stage: Int | min_age: Int | range: Int {
  bare          | "Bare rock"  | 0          | 0            | 0
  lichen        | "Lichen"     | 1          | 1            | 4
  ferns         | "Ferns"      | 2          | 3            | 3
  shrubs        | "Shrubs"     | 3          | 6            | 2
  trees         | "Trees"      | 4          | 9            | 1
  old_forest    | "Old forest" | 4          | 9            | 1
}

// The claims about growth use this table's columns, so this ties those to README.md's figures.
pub proof fn plants_need_what_players_are_told() {
  claim Cover.bare.stage == 0 and Cover.old_forest.stage == 4
  claim (Cover.lichen.stage, Cover.lichen.min_age, Cover.lichen.range) == (1, 1, 4)
  claim (Cover.ferns.stage, Cover.ferns.min_age, Cover.ferns.range) == (2, 3, 3)
  claim (Cover.shrubs.stage, Cover.shrubs.min_age, Cover.shrubs.range) == (3, 6, 2)
  claim (Cover.trees.stage, Cover.trees.min_age, Cover.trees.range) == (4, 9, 1)
}

// The plants that spread, in the order of their coming. Old forest is only ever inherited.
pub const plants: List<Cover> = [:lichen, :ferns, :shrubs, :trees]

pub table successor(cover: Cover) -> Cover? {
  :bare   => :lichen
  :lichen => :ferns
  :ferns  => :shrubs
  :shrubs => :trees
  else    => none
}

// Under the sea, the elevation is that of the seabed, and the age means nothing.
pub data Tile { place: Hex, elevation: Int, age: Int = 0, cover: Cover = :bare }

pub fn Tile.is_land(self) -> Bool { @elevation > 0 }

pub fn Tile.is_sea(self) -> Bool { not @is_land() }

pub fn Tile.is_vent(self) -> Bool {
  claim result == (@place.q == 0 and @place.r == 0)

  @place == hex.center
}

// The height at which lava crosses this tile. It fills the sea to the surface before it moves on,
// so the whole sea is level.
pub fn Tile.height(self) -> Int { max(@elevation, 0) }

// How much lava it takes to cover this tile.
pub fn Tile.cost(self) -> Int {
  claim result == lava_for(self)

  max(-@elevation, 1)
}

// Land takes one measure, and the sea as many as it's deep.
pub spec fn lava_for(tile: Tile) -> Int {
  if tile.elevation < 0 { -tile.elevation } else { 1 }
}

// All that the picture shows.
import ../rules/tile { Cover, Tile }

// A lens is what the player knows as a view, a word that Stet has for its own use. `reach` is the
// Island view with one plant's range lit.
pub type Lens = island | heights | ages | future | reach(Cover)

// A chart shows a number on each tile, in place of what lives there.
pub fn Lens.is_chart(self) -> Bool { self is :heights | :ages }

// The island after a later turn. The flow has hardened there, unless it's still short of the sea.
pub data Future { tiles: List<Tile>, has_hardened: Bool, set_back: List<Int> }

pub data Scene {
  lens: Lens = :island,
  tiles: List<Tile> = [],
  turns_done: Int = 0,
  // The molten tiles, and those that the lava could run onto next, which have embers.
  flow: List<Int> = [],
  ember_tiles: List<Int> = [],
  // The last tile, and those that it could move to, which have hollow embers.
  last_tile: Int? = none,
  hollow_ember_tiles: List<Int> = [],
  pointed: Int? = none,
  future: Future? = none,
}

// The tiles as they're painted. The future changes what grows on them, and never where they stand.
pub fn Scene.planted(self) -> List<Tile> {
  future = @future else return @tiles
  List.filled_by(@tiles.size, i => Tile { ..@tiles[i], cover: future.tiles[i].cover })
}

// Whether the molten tiles show as lava, and not as what will grow on them.
pub fn Scene.shows_lava(self) -> Bool { not (@future?.has_hardened else false) }

pub fn Scene.has_same_land(self, other: Scene) -> Bool {
  @tiles == other.tiles and @flow == other.flow and @lens == other.lens and @future == other.future
}

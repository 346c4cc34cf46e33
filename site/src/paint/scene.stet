// All that the picture shows.
import ../rules/tile { Tile }

pub data Scene {
  tiles: List<Tile> = [],
  turns_done: Int = 0,
  // The molten tiles, and those that the lava could run onto next.
  flow: List<Int> = [],
  openings: List<Int> = [],
  pointed: Int? = none,
}

pub fn Scene.has_same_land(self, other: Scene) -> Bool {
  @tiles == other.tiles and @flow == other.flow
}

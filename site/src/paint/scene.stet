// All that the picture shows.
import ../rules/tile { Tile }

pub data Scene {
  tiles: List<Tile> = [],
  // The molten tiles, and those that the lava could run onto next.
  flow: List<Int> = [],
  openings: List<Int> = [],
  pointed: Int? = none,
}

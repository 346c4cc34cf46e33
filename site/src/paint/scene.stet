// All that the picture shows.
import ../rules/tile { Cover, Tile }

pub type Lens = nature | heights | ages | future | reach(Cover)

// A chart shows a number on each tile, in place of what lives there.
pub fn Lens.is_chart(self) -> Bool { self is :heights | :ages }

pub data Scene {
  lens: Lens = :nature,
  tiles: List<Tile> = [],
  turns_done: Int = 0,
  // The molten tiles, and those that the lava could run onto next.
  flow: List<Int> = [],
  openings: List<Int> = [],
  pointed: Int? = none,
}

pub fn Scene.has_same_land(self, other: Scene) -> Bool {
  @tiles == other.tiles and @flow == other.flow and @lens == other.lens
}

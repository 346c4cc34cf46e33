// Which tile the pointer is on, at a point in the picture.
import ../rules/tile { Tile }
import ./camera { Point }
import ./marks
import ./scene { Scene }

// How close to a tile's middle a drag has to pass. Its edges don't count, so that a drag can graze
// a forest without burning it.
const drag_reach = 0.3

// The tile that a press at this point picks. That's the one that shows, unless another's ember is
// there, since an ember is painted over whatever stands in front of its tile.
pub fn tile_picked_at(scene: Scene, point: Point) -> Int? {
  marks.ember_at(scene, scene.hollow_ember_tiles + scene.ember_tiles, point)
    else camera.tile_shown_at(scene.tiles, point)
}

// The tile that a drag through this point aims at. It's always the one that shows.
pub fn tile_aimed_at(scene: Scene, point: Point) -> Int? {
  index = try camera.tile_shown_at(scene.tiles, point)
  tile = scene.tiles[index]
  is_near = camera.top(tile).distance(point) <= drag_reach

  // A tile's own embers can stick out further, which mustn't cost a forest.
  is_on_ember =
    tile.cover != :old_forest and marks.ember_at(scene, scene.ember_tiles, point) == index
  if is_near or is_on_ember { index } else { none }
}

// A quick drag skips over tiles between two positions, so this gives points on the line between
// them, up to `to`. They crowd in wherever the tile changes, to catch a corner that's only clipped.
pub fn points_along(tiles: [Tile], from: Point, to: Point) -> List<Point> {
  is_same_tile = camera.tile_shown_at(tiles, from) == camera.tile_shown_at(tiles, to)
  if from.distance(to) <= (if is_same_tile { 0.04 } else { 0.001 }) { return [to] }
  middle = from.toward(to, 0.5)
  points_along(tiles, from, middle) + points_along(tiles, middle, to)
}

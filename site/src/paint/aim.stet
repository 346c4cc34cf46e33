// Which tile the pointer is on, at a point in the picture.
import ./camera { Point }
import ./marks
import ./scene { Scene }

// How close to a tile's middle a drag has to pass. Its edges don't count, so that a drag can graze
// a forest without burning it.
const drag_reach = 0.3

// An ember is painted over whatever stands in front of its tile, so it's picked first too.
pub fn tile_at(scene: Scene, point: Point) -> Int? {
  marks.ember_at(scene, point) else camera.tile_at(scene.tiles, point)
}

// The tile that a drag through this point lays lava on. It's always the one that shows.
pub fn opening_at(scene: Scene, point: Point) -> Int? {
  index = try camera.tile_at(scene.tiles, point)
  tile = scene.tiles[index]
  is_near = camera.top(tile).distance(point) <= drag_reach

  // A tile's own embers can stick out further, which mustn't cost a forest.
  is_on_ember = tile.cover != :old_forest and marks.ember_at(scene, point) == index
  if (is_near or is_on_ember) and scene.openings.has(index) { index } else { none }
}

// Which tile the pointer is on, at a point in the picture.
import ./camera { Point }
import ./marks
import ./scene { Scene }

pub fn tile_at(scene: Scene, point: Point) -> Int? {
  opening_at(scene, point) else camera.tile_at(scene.tiles, point)
}

// The tile that a drag through this point lays lava on. An ember is painted over whatever stands in
// front of its tile, so it's picked first too. A near miss counts, unless it's on the volcano.
pub fn opening_at(scene: Scene, point: Point) -> Int? {
  if marks.ember_at(scene, point) is some(index) { return index }
  if camera.tile_at(scene.tiles, point) is some(index) and scene.tiles[index].is_vent() {
    return none
  }

  camera.nearest_top(scene.tiles, scene.openings, point)
}

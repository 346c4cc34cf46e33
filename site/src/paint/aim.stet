// Which tile the pointer is on, at a point in the picture.
import ./camera { Point }
import ./scene { Scene }

// An ember is painted over whatever stands in front of its tile, so it's picked first too.
pub fn tile_at(scene: Scene, point: Point) -> Int? {
  opening_at(scene, point) else camera.tile_at(scene.tiles, point)
}

// The tile that a drag through this point lays lava on.
pub fn opening_at(scene: Scene, point: Point) -> Int? {
  camera.nearest_top(scene.tiles, scene.openings, point)
}

// Where things appear. The picture is measured in tile widths, from the foot of the vent, and the
// island is seen from the south and above.
import math { tau }
import ../rules/hex { Hex }
import ../rules/tile { Tile }

pub data Point { x: F64, y: F64 }

// How much the ground is foreshortened.
pub const tilt = 0.8

// How far one step of height lifts a tile.
pub const step_height = 0.11

// The part of the picture that always shows.
const view_width = 14.2
const view_height = 11.2

// From the middle of a tile to its corners, clockwise from the lower right one.
pub const corners = List.filled_by(6, i => on_ground((F64(i) + 0.5) * tau / 6.0, 1.0 / 3.0.sqrt()))

pub fn on_ground(bearing: F64, distance: F64) -> Point {
  Point { x: distance * bearing.cos(), y: distance * bearing.sin() * tilt }
}

pub fn Point.new(x: F64, y: F64) -> Point { Point { x, y } }

pub fn Point.moved(self, right: F64, down: F64) -> Point { Point { x: @x + right, y: @y + down } }

pub fn Point.plus(self, offset: Point) -> Point { @moved(offset.x, offset.y) }

pub fn Point.distance(self, other: Point) -> F64 { (@x - other.x).hypot(@y - other.y) }

pub fn Point.toward(self, goal: Point, share: F64) -> Point {
  @moved((goal.x - @x) * share, (goal.y - @y) * share)
}

// The middle of a place, at sea level.
pub fn foot(place: Hex) -> Point {
  (x, y) = place.on_map()
  Point { x, y: y * tilt }
}

pub fn top(tile: Tile) -> Point {
  foot(tile.place).moved(0.0, -F64(tile.height()) * step_height)
}

// The mouth of the cone that stands on the vent.
pub fn crater(vent: Tile) -> Point { top(vent).moved(0.0, -0.42) }

// The crater is a disc that's squashed to an oval.
pub const crater_radius = 0.25
pub const crater_squash = 0.55

// The cone's outline: from the left of its mouth, down around its skirt, and up to the right.
pub fn cone(vent: Tile) -> List<Point> {
  skirt = [(-0.49, 0.12), (-0.24, 0.3), (0.04, 0.36), (0.3, 0.27), (0.49, 0.12)].map(
    ((x, y)) => top(vent).moved(x, y)
  )
  [crater(vent).moved(-0.24, 0.0)] + skirt + [crater(vent).moved(0.24, 0.0)]
}

fn is_on_volcano(vent: Tile, point: Point) -> Bool {
  mouth = crater(vent)
  (point.x - mouth.x).hypot((point.y - mouth.y) / crater_squash) <= crater_radius
    or is_inside(cone(vent), point)
}

// The outline has to be convex, and to run counterclockwise.
fn is_inside(outline: [Point], point: Point) -> Bool {
  for i, from in outline {
    to = outline[(i + 1) % outline.size]
    if (to.x - from.x) * (point.y - from.y) > (to.y - from.y) * (point.x - from.x) { return false }
  }

  true
}

// The outline of a tile's top and its cliffs.
pub fn column(tile: Tile) -> List<Point> {
  corners[..3].map(corner => foot(tile.place).plus(corner))
    + corners[3..].map(corner => top(tile).plus(corner))
}

// Whether one tile's column hides any of the other's top.
pub fn hides(front: Tile, tile: Tile) -> Bool {
  if front.place.r <= tile.place.r or front.height() <= tile.height() { return false }
  across = (top(front).x - top(tile).x).abs()
  across < 1.0 and top(front).y - top(tile).y < corners[1].y * (2.0 - across)
}

// A canvas of this size in pixels, with the picture fitted in the middle of it.
pub data Camera { width: F64, height: F64 }

pub fn Camera.scale(self) -> F64 { min(@width / view_width, @height / view_height) }

pub fn Camera.to_pixels(self, point: Point) -> Point {
  Point { x: @width / 2.0 + point.x * @scale(), y: @height / 2.0 + point.y * @scale() }
}

pub fn Camera.to_picture(self, pixel: Point) -> Point {
  Point { x: (pixel.x - @width / 2.0) / @scale(), y: (pixel.y - @height / 2.0) / @scale() }
}

// The tile that shows at this point, by its top, its cliff or its cone. Later tiles stand in front.
pub fn tile_shown_at(tiles: [Tile], point: Point) -> Int? {
  tiles.find_last_where(tile => {
    if tile.is_vent() and is_on_volcano(tile, point) { return true }
    across = (point.x - top(tile).x).abs()
    half_depth = corners[1].y * (1.0 - across)
    across <= 0.5 and top(tile).y - half_depth <= point.y <= foot(tile.place).y + half_depth
  })
}

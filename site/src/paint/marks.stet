// What's drawn over the island to help the player.
import browser
import ../rules/tile { Tile }
import ./brush { Pen }
import ./camera { Point, top }
import ./scene { Scene }

// An ember swells and shrinks by its pulse, and has a dark rim.
const ember_radius = 0.075
const ember_pulse = 0.008
const ember_rim = 0.05

pub fn paint(pen: Pen, scene: Scene, seconds: F64) {
  if scene.future is some(future) {
    for index in future.set_back { paint_set_back(pen, scene.tiles[index]) }
  }

  for index in scene.openings { paint_embers(pen, embers(scene, index), seconds) }
  if scene.pointed is some(index) { paint_outline(pen, scene.tiles[index]) }
}

// The tile whose ember is painted at this point.
pub fn ember_at(scene: Scene, point: Point) -> Int? {
  reach = ember_radius + ember_pulse + ember_rim
  scene.openings.last_where(index => embers(scene, index).any(it => it.distance(point) <= reach))
}

// A tile that the lava can run onto has an ember for each measure that it would take.
fn embers(scene: Scene, index: Int) -> List<Point> {
  tile = scene.tiles[index]

  // On a chart, the embers make room for the numbers.
  drop = if scene.lens.is_chart() { 0.22 } else { 0.0 }
  List.filled_by(
    tile.cost(),
    i => top(tile).moved(0.23 * (F64(i) - F64(tile.cost() - 1) / 2.0), drop),
  )
}

fn paint_embers(pen: Pen, middles: [Point], seconds: F64) {
  radius = ember_radius + ember_pulse * (seconds * 4.0).sin()
  for middle in middles {
    brush.blob(pen, middle, radius + ember_rim, "#2a0f0abb")
    brush.blob(pen, middle, radius + 0.018, "#ffe9b0")
    brush.blob(pen, middle, radius, "#ff7a1f")
  }
}

fn paint_outline(pen: Pen, tile: Tile) {
  pen.begin_path()
  brush.trace_hexagon(pen, top(tile), 0.97)
  brush.stroke(pen, 0.075, "#08141c88")
  brush.stroke(pen, 0.04, "#ffffff")
}

// A violet outline, with an arrow that points down, so that it can be told from a rim without
// color.
fn paint_set_back(pen: Pen, tile: Tile) {
  tip = top(tile).moved(0.0, -0.14)
  pen.begin_path()
  brush.trace_hexagon(pen, top(tile), 0.84)
  pen.move_to(tip.x - 0.13, tip.y - 0.12)
  pen.line_to(tip.x, tip.y)
  pen.line_to(tip.x + 0.13, tip.y - 0.12)
  brush.stroke(pen, 0.11, "#2c1250")
  brush.stroke(pen, 0.06, "#d9b3ff")
}

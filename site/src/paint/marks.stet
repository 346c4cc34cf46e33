// What's drawn over the island to help the player.
import browser
import math { tau }
import ../rules/tile { Tile }
import ./brush { Pen }
import ./camera { Point, top }
import ./scene { Scene }

// An ember swells and shrinks by its pulse, and has a dark rim.
const ember_radius = 0.075
const ember_pulse = 0.008
const ember_rim = 0.05

pub fn paint(pen: Pen, scene: Scene, seconds: F64) {
  if scene.future is some(future) {
    for index in future.set_back { paint_set_back(pen, scene.tiles[index]) }
  }

  if scene.last_tile is some(index) and not scene.hollow_ember_tiles.is_empty() {
    paint_last_tile(pen, scene.tiles[index])
  }

  for index in scene.hollow_ember_tiles { paint_hollow_embers(pen, embers(scene, index), seconds) }
  for index in scene.ember_tiles { paint_embers(pen, embers(scene, index), seconds) }
  if scene.pointed is some(index) { paint_outline(pen, scene.tiles[index]) }
}

// The one of these tiles whose ember is painted at this point.
pub fn ember_at(scene: Scene, among: [Int], point: Point) -> Int? {
  reach = ember_radius + ember_pulse + ember_rim
  among.last_where(index => embers(scene, index).any(it => it.distance(point) <= reach))
}

// A tile that lava can run or move onto has an ember for each measure that it would take.
fn embers(scene: Scene, index: Int) -> List<Point> {
  tile = scene.tiles[index]

  // On a chart, the embers make room for the numbers.
  drop = if scene.lens.is_chart() { 0.22 } else { 0.0 }
  List.filled_by(
    tile.cost(),
    i => top(tile).moved(0.23 * (F64(i) - F64(tile.cost() - 1) / 2.0), drop),
  )
}

fn radius_at(seconds: F64) -> F64 { ember_radius + ember_pulse * (seconds * 4.0).sin() }

fn paint_embers(pen: Pen, middles: [Point], seconds: F64) {
  radius = radius_at(seconds)
  for middle in middles {
    brush.blob(pen, middle, radius + ember_rim, "#2a0f0abb")
    brush.blob(pen, middle, radius + 0.018, "#ffe9b0")
    brush.blob(pen, middle, radius, "#ff7a1f")
  }
}

// These are as large as the others, and the ground shows through them.
fn paint_hollow_embers(pen: Pen, middles: [Point], seconds: F64) {
  for middle in middles {
    pen.begin_path()
    pen.arc(middle.x, middle.y, radius_at(seconds) + 0.015, 0, tau)
    brush.stroke(pen, 2.0 * (ember_rim - 0.015), "#2a0f0abb")
    brush.stroke(pen, 0.036, "#ffc56b")
  }
}

// A dashed ring, which lies between a chart's number and the future's rim.
fn paint_last_tile(pen: Pen, tile: Tile) {
  pen.begin_path()
  pen.ellipse(top(tile).x, top(tile).y, 0.37, 0.37 * camera.tilt, 0, 0, tau)
  brush.stroke(pen, 0.09, "#2a0f0add")
  pen.set_line_dash([0.1, 0.11])
  brush.stroke(pen, 0.05, "#fff6dc")
  pen.set_line_dash(List<F64>())
}

fn paint_outline(pen: Pen, tile: Tile) {
  pen.begin_path()
  brush.trace_hexagon(pen, top(tile), 0.97)
  brush.stroke(pen, 0.075, "#08141c88")
  brush.stroke(pen, 0.04, "#ffffff")
}

// A violet outline, with an arrow that points down, so that it can be told from a rim without
// color.
fn paint_set_back(pen: Pen, tile: Tile) {
  tip = top(tile).moved(0.0, -0.14)
  pen.begin_path()
  brush.trace_hexagon(pen, top(tile), 0.84)
  pen.move_to(tip.x - 0.13, tip.y - 0.12)
  pen.line_to(tip.x, tip.y)
  pen.line_to(tip.x + 0.13, tip.y - 0.12)
  brush.stroke(pen, 0.11, "#2c1250")
  brush.stroke(pen, 0.06, "#d9b3ff")
}

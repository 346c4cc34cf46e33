// What's drawn over the island to help the player.
import browser
import ../rules/tile { Tile }
import ./brush { Pen }
import ./camera { top }
import ./scene { Scene }

pub fn paint(pen: Pen, scene: Scene, seconds: F64) {
  // On a chart, the embers make room for the numbers.
  drop = if scene.lens.is_chart() { 0.22 } else { 0.0 }
  for index in scene.openings { paint_embers(pen, scene.tiles[index], drop, seconds) }
  if scene.pointed is some(index) { paint_outline(pen, scene.tiles[index]) }
}

// A tile that the lava can run onto has an ember for each measure that it would take.
fn paint_embers(pen: Pen, tile: Tile, drop: F64, seconds: F64) {
  radius = 0.075 + 0.008 * (seconds * 4.0).sin()
  for i in 0..tile.cost() {
    middle = top(tile).moved(0.23 * (F64(i) - F64(tile.cost() - 1) / 2.0), drop)
    brush.blob(pen, middle, radius + 0.05, "#2a0f0abb")
    brush.blob(pen, middle, radius + 0.018, "#ffe9b0")
    brush.blob(pen, middle, radius, "#ff7a1f")
  }
}

fn paint_outline(pen: Pen, tile: Tile) {
  pen.begin_path()
  brush.trace_hexagon(pen, top(tile), 0.97)
  brush.stroke(pen, 0.075, "#08141c88")
  brush.stroke(pen, 0.04, "#ffffff")
}

// The sea: its depths, its ripples, and the surf along the coast.
import browser
import ../rules/tile { Tile }
import ./brush { Pen, noise }
import ./camera { foot }

table water_color(depth: Int) -> Str {
  1    => "rgb(72 208 200 / 0.78)"
  2    => "rgb(40 160 184 / 0.58)"
  else => "rgb(34 122 164 / 0.34)"
}

pub fn paint(pen: Pen, tiles: [Tile], seconds: F64) {
  for tile in tiles {
    if tile.is_land() { continue }
    brush.hexagon(pen, foot(tile.place), 0.975, water_color(tile.cost()))
    paint_ripple(pen, tile, seconds)
  }

  paint_surf(pen, tiles, seconds)
}

fn paint_ripple(pen: Pen, tile: Tile, seconds: F64) {
  swell = (seconds * 0.6 + noise(tile.place, 1) * 40.0).sin()
  if swell < 0.6 { return }
  start = foot(tile.place).moved(noise(tile.place, 2) * 0.3 - 0.3, noise(tile.place, 3) * 0.4 - 0.2)
  pen.begin_path()
  pen.move_to(start.x, start.y)
  pen.quadratic_curve_to(start.x + 0.08, start.y + 0.04, start.x + 0.14, start.y - 0.02)
  pen.quadratic_curve_to(start.x + 0.2, start.y + 0.04, start.x + 0.28, start.y)
  brush.stroke(pen, 0.02, "rgb(220 250 255 / {swell - 0.6})")
}

// Foam spreads from under every tile of land, and the land then hides all but its fringe.
fn paint_surf(pen: Pen, tiles: [Tile], seconds: F64) {
  for (size, opacity) in [(1.36, 0.2), (1.15, 0.7)] {
    pen.begin_path()
    for tile in tiles {
      if tile.is_sea() { continue }
      middle = foot(tile.place)
      brush.trace_hexagon(pen, middle, size + 0.06 * (seconds * 1.4 + middle.x + middle.y).sin())
    }

    brush.fill(pen, "rgb(236 255 252 / {opacity})")
  }
}

// What three of the player's views paint: Heights, Ages, and how far a plant's seeds reach.
import browser
import ../rules/growth
import ../rules/tile { Cover, Tile }
import ./brush { Pen }
import ./camera { top }
import ./lettering { Lettering }
import ./scene { Lens, Scene }

// A tile that's this many steps higher hides the middle of one behind it.
const ridge_height = 4

// The number that a chart gives this tile.
fn reading(lens: Lens, tile: Tile) -> Int {
  if lens == :heights { tile.height() } else { tile.age }
}

// A tile's top on a chart. Old forest keeps a green rim, so that it isn't burned by mistake.
pub fn paint_tint(pen: Pen, lens: Lens, tile: Tile) {
  number = reading(lens, tile)
  (hue, lightness) = if lens == :heights {
    (62 - number * 13, 92 - number * 8)
  } else {
    (12 + min(number, 14) * 10, 70 - min(number, 24) * 2)
  }

  is_forest = tile.cover == :old_forest
  brush.hexagon(
    pen,
    top(tile),
    1.0,
    if is_forest { "#12604c" } else { "hsl({hue} 45% {lightness - 12}%)" },
  )
  brush.hexagon(pen, top(tile), if is_forest { 0.7 } else { 0.95 }, "hsl({hue} 55% {lightness}%)")
}

pub fn paint_numbers(pen: Pen, scene: Scene) {
  for tile in scene.tiles {
    if tile.is_sea() { continue }
    Lettering.write(
      pen,
      "{reading(scene.lens, tile)}",
      top(tile),
      is_behind_ridge(scene.tiles, tile),
    )
  }
}

// Such a tile's number is drawn on the ridge, and mustn't look like the ridge's own.
fn is_behind_ridge(tiles: [Tile], tile: Tile) -> Bool {
  tiles.any(
    front => front.place.r == tile.place.r + 1
      and front.place.touches(tile.place)
      and front.height() - tile.height() >= ridge_height
  )
}

// Outlines a tile that one of these parents could seed, and darkens any other.
pub fn paint_reach(pen: Pen, parents: [Tile], plant: Cover, tile: Tile) {
  if parents.any(parent => growth.is_parent(parent, plant, tile.place)) {
    pen.begin_path()
    brush.trace_hexagon(pen, top(tile), 0.92)
    brush.stroke(pen, 0.02, "#f1ffb899")
  } else {
    brush.hexagon(pen, top(tile), 1.0, "#04101caa")
  }
}

// The land, as columns of basalt.
import browser
import ../rules/hex
import ../rules/tile { Cover, Tile }
import ../rules/turn
import ./brush { Pen, noise }
import ./camera { Point, corners, foot, top }
import ./lava
import ./lenses
import ./passage { Passage }
import ./plants
import ./scene { Scene }

// Hue, saturation and lightness. Each stage is darker than the one before, as well as greener, so
// that they can be told apart without color.
table ground_tone(cover: Cover) -> (Int, Int, F64) {
  :bare       => (255, 7, 24.0)
  :lichen     => (52, 22, 62.0)
  :ferns      => (80, 50, 53.0)
  :shrubs     => (108, 38, 42.0)
  :trees      => (146, 48, 27.0)
  :old_forest => (168, 60, 16.0)
}

pub fn paint(pen: Pen, scene: Scene, passage: Passage?) {
  survivors = turn.survivors(scene.tiles, scene.flow)
  for index, tile in scene.planted() {
    if tile.is_land() or scene.flow.has(index) { paint_column(pen, scene, index, tile, passage) }
    if scene.lens is :reach(plant) { lenses.paint_reach(pen, survivors, plant, tile) }
  }
}

fn paint_column(pen: Pen, scene: Scene, index: Int, tile: Tile, passage: Passage?) {
  paint_far_edges(pen, scene.tiles, tile)
  paint_cliffs(pen, tile)
  if tile.is_vent() {
    paint_ground(pen, tile)
    paint_cone(pen, tile)
  } else if scene.flow.has(index) {
    if scene.shows_lava() { lava.paint_pool(pen, tile) } else { paint_cover(pen, tile, 1.0) }
  } else if scene.lens.is_chart() {
    lenses.paint_tint(pen, scene.lens, tile)
  } else if passage is some(moment) {
    paint_changing(pen, index, tile, moment)
  } else {
    paint_cover(pen, tile, 1.0)
  }
}

// One tile by itself, for the field guide.
pub fn paint_specimen(pen: Pen, cover: Cover) {
  tile = Tile { place: hex.center, elevation: 1, cover }
  paint_cliffs(pen, tile)
  paint_cover(pen, tile, 1.0)
}

fn paint_changing(pen: Pen, index: Int, tile: Tile, passage: Passage) {
  growth = passage.growth(index)
  if growth < 1.0 { paint_cover(pen, passage.before[index], 1.0 - growth) }
  pen.global_alpha = growth
  paint_cover(pen, tile, growth)
  if tile.age == 0 {
    pen.global_alpha = passage.heat()
    lava.paint_pool(pen, tile)
  }

  pen.global_alpha = 1
}

fn paint_cover(pen: Pen, tile: Tile, size: F64) {
  paint_ground(pen, tile)
  plants.paint(pen, tile.cover, tile.place, top(tile), size)
}

// A cliff that faces north can't be seen, so a shadow along its edge shows how far it drops.
fn paint_far_edges(pen: Pen, tiles: [Tile], tile: Tile) {
  for behind in tiles {
    if behind.place.r != tile.place.r - 1 or not behind.place.touches(tile.place) { continue }
    drop = min(tile.height() - behind.height(), 4)
    if drop <= 0 { continue }
    side = if behind.place.q == tile.place.q { corners[3] } else { corners[5] }
    (start, end) = (top(tile).plus(side), top(tile).plus(corners[4]))
    lift = -0.035 * F64(drop + 1)
    brush.polygon(pen, [start, end, end.moved(0.0, lift), start.moved(0.0, lift)], "#0a141c77")
  }
}

// The sun is in the west. A line marks each step of height, so that heights can be counted.
fn paint_cliffs(pen: Pen, tile: Tile) {
  (high, low) = (top(tile), foot(tile.place))
  (right, front, left) = (corners[0], corners[1], corners[2])
  for (side, color) in [(left, "#574a4c"), (right, "#2f2932")] {
    brush.polygon(pen, [high.plus(side), high.plus(front), low.plus(front), low.plus(side)], color)
  }

  for step in 1..tile.height() {
    seam = low.moved(0.0, -F64(step) * camera.step_height)
    brush.line(pen, [seam.plus(left), seam.plus(front), seam.plus(right)], 0.012, "#1c171f88")
  }
}

fn paint_ground(pen: Pen, tile: Tile) {
  (hue, saturation, base) = ground_tone(tile.cover)
  lightness = base + noise(tile.place, 0) * 4.0 - 2.0
  brush.hexagon(pen, top(tile), 1.0, "hsl({hue} {saturation}% {lightness + 7.0}%)")
  brush.hexagon(pen, top(tile), 0.95, "hsl({hue} {saturation}% {lightness}%)")
}

fn paint_cone(pen: Pen, vent: Tile) {
  (outline, mouth) = (camera.cone(vent), camera.crater(vent))
  (left, skirt, right) = (outline[0], outline[1..6], outline[6])
  for i, color in ["#9a6a58", "#80544a", "#5f3f3e", "#452f34"] {
    rim = left.toward(right, F64(i) / 4.0)
    brush.polygon(pen, [rim, skirt[i], skirt[i + 1], skirt[4], right], color)
  }

  brush.blob(pen, mouth, camera.crater_radius, "#3a2428", squash: camera.crater_squash)
  brush.blob(pen, mouth, 0.19, "#ff6a1f", squash: 0.5)
  brush.blob(pen, mouth, 0.11, "#ffd45e", squash: 0.5)
}

// What stands on a tile, from ropes of bare lava to the red blossom of the old forest.
import browser
import ../rules/hex { Hex }
import ../rules/tile { Cover }
import ./brush { Pen, blob, noise, scatter }
import ./camera { Point }

// How many things stand on a tile, and how far from its middle.
table spread(cover: Cover) -> (Size, F64) {
  :bare       => (4, 0.3)
  :lichen     => (9, 0.38)
  :ferns      => (5, 0.34)
  :shrubs     => (4, 0.32)
  :trees      => (4, 0.34)
  :old_forest => (3, 0.3)
}

// `size` is 1 for plants that are fully grown.
pub fn paint(pen: Pen, cover: Cover, place: Hex, middle: Point, size: F64) {
  (count, reach) = spread(cover)
  for i, offset in scatter(place, count, reach) {
    root = middle.plus(offset)
    luck = noise(place, 20 + i)
    scale = size * (0.85 + 0.3 * luck)
    pen.save()
    pen.translate(root.x, root.y)
    pen.scale(scale, scale)
    paint_one(pen, cover, luck)
    pen.restore()
  }
}

// Each is painted with its root at the origin. `luck`, from 0 to 1, makes it unlike its neighbors.
fn paint_one(pen: Pen, cover: Cover, luck: F64) {
  match cover {
    :bare => paint_ropes(pen, luck)
    :lichen => paint_lichen(pen, luck)
    :ferns => paint_fern(pen, luck)
    :shrubs => paint_shrub(pen, luck)
    :trees => paint_tree(pen, luck)
    :old_forest => paint_old_tree(pen, luck)
  }
}

fn paint_ropes(pen: Pen, luck: F64) {
  for radius in [0.05, 0.09, 0.13] {
    pen.begin_path()
    pen.ellipse(0, 0, radius, radius * camera.tilt, 0, luck * 6.0, luck * 6.0 + 1.9)
    brush.stroke(pen, 0.016, "#5d5867")
  }
}

fn paint_lichen(pen: Pen, luck: F64) {
  color = if luck < 0.3 { "#e3a94c" } else if luck < 0.7 { "#e4ebc8" } else { "#8a9a78" }
  blob(pen, Point(0.0, 0.0), 0.06, color, squash: 0.7)
  blob(pen, Point(0.05, 0.025), 0.04, color, squash: 0.7)
  blob(pen, Point(-0.07, 0.04), 0.02, color, squash: 0.7)
}

fn paint_fern(pen: Pen, luck: F64) {
  for frond in [-2.0, 2.0, -1.0, 1.0, 0.0] {
    lean = frond * 0.62 + (luck - 0.5) * 0.4
    tip = Point(0.15 * lean.sin(), -0.16 * lean.cos())
    pen.begin_path()
    pen.move_to(0, 0.03)
    pen.quadratic_curve_to(tip.x * 0.35, tip.y - 0.03, tip.x, tip.y + 0.02)
    brush.stroke(pen, 0.036, if frond.abs() == 1.0 { "#4f9a2e" } else { "#377d2b" })
    brush.stroke(pen, 0.008, "#c6ea78")
  }
}

fn paint_shrub(pen: Pen, luck: F64) {
  blob(pen, Point(0.04, 0.05), 0.15, "#10301a44", squash: 0.45)
  blob(pen, Point(0.06, -0.01), 0.08, "#2a6a32")
  blob(pen, Point(-0.06, -0.01), 0.08, "#3b8a3a")
  blob(pen, Point(0.0, -0.06), 0.09, "#6cb84a")
  blob(pen, Point(-0.025, -0.085), 0.05, "#93d160")
  for berry in [Point(-0.08, 0.0), Point(0.04, -0.07 * luck), Point(0.09, 0.01)] {
    blob(pen, berry, 0.016, "#ffd95e")
  }
}

fn paint_tree(pen: Pen, luck: F64) {
  hue = 135.0 + luck * 20.0
  blob(pen, Point(0.07, 0.08), 0.16, "#06201455", squash: 0.45)
  brush.line(pen, [Point(0.0, 0.08), Point(0.0, -0.1)], 0.04, "#6b4a34")
  blob(pen, Point(0.0, -0.17), 0.165, "hsl({hue} 58% 21%)", squash: 1.3)
  blob(pen, Point(-0.025, -0.2), 0.13, "hsl({hue} 52% 36%)", squash: 1.3)
  blob(pen, Point(-0.05, -0.25), 0.055, "hsl({hue - 12.0} 52% 50%)", squash: 1.3)
}

fn paint_old_tree(pen: Pen, luck: F64) {
  hue = 160.0 + luck * 14.0
  blob(pen, Point(0.07, 0.1), 0.2, "#02141066", squash: 0.45)
  brush.line(pen, [Point(0.0, 0.1), Point(0.02, -0.03), Point(-0.02, -0.18)], 0.06, "#5a4030")
  for crown in [Point(0.0, -0.31), Point(0.13, -0.2), Point(-0.12, -0.19)] {
    blob(pen, crown, 0.16, "hsl({hue} 65% 19%)", squash: 0.8)
    blob(pen, crown.moved(-0.02, -0.03), 0.125, "hsl({hue} 58% 29%)", squash: 0.75)
    blob(pen, crown.moved(-0.06, -0.05), 0.021, "#ff5a5f")
    blob(pen, crown.moved(0.06 * luck, 0.01), 0.017, "#e8394a")
  }
}

// The strokes that every part of the picture is made of.
import browser
import math { tau }
import ../rules/hex { Hex }
import ./camera { Point }

pub type Pen = CanvasRenderingContext2D

// Adds a tile's outline to the path. A size of 1 is a whole tile.
pub fn trace_hexagon(pen: Pen, middle: Point, size: F64) {
  for i, corner in camera.corners {
    (x, y) = (middle.x + corner.x * size, middle.y + corner.y * size)
    if i == 0 { pen.move_to(x, y) } else { pen.line_to(x, y) }
  }

  pen.close_path()
}

pub fn hexagon(pen: Pen, middle: Point, size: F64, color: Str) {
  pen.begin_path()
  trace_hexagon(pen, middle, size)
  fill(pen, color)
}

pub fn polygon(pen: Pen, points: [Point], color: Str) {
  trace_line(pen, points)
  fill(pen, color)
}

pub fn line(pen: Pen, points: [Point], width: F64, color: Str) {
  trace_line(pen, points)
  stroke(pen, width, color)
}

fn trace_line(pen: Pen, points: [Point]) {
  pen.begin_path()
  for point in points { pen.line_to(point.x, point.y) }
}

// Until the pen is restored, it paints nothing inside this outline, or over a tile's width away
// from `middle`.
pub fn mask(pen: Pen, outline: [Point], middle: Point) {
  trace_line(pen, outline)
  pen.rect(middle.x - 1.0, middle.y - 1.0, 2, 2)
  pen.clip(:evenodd)
}

// A disc, or an oval if it's squashed.
pub fn blob(pen: Pen, middle: Point, radius: F64, color: Str, squash: F64 = 1.0) {
  pen.begin_path()
  pen.ellipse(middle.x, middle.y, radius, radius * squash, 0, 0, tau)
  fill(pen, color)
}

pub fn fill(pen: Pen, color: Str) {
  pen.fill_style = color
  pen.fill()
}

pub fn stroke(pen: Pen, width: F64, color: Str) {
  pen.line_width = width
  pen.stroke_style = color
  pen.stroke()
}

// A number from 0 to 1 that looks random, but is always the same for a place and a salt. It keeps
// each tile's stones and trees where they are from frame to frame.
pub fn noise(place: Hex, salt: Int) -> F64 {
  wave = (F64(place.q) * 127.1 + F64(place.r) * 311.7 + F64(salt) * 74.7 + 1.3).sin()
  (wave * 43758.5453).floor_mod(1.0)
}

// Spots that are spread loosely over a tile, as offsets from its middle, from the back to the
// front.
pub fn scatter(place: Hex, count: Size, reach: F64) -> List<Point> {
  golden_angle = 2.4
  spots = List.filled_by(count, i => {
    bearing = noise(place, count) * tau + F64(i) * golden_angle
    camera.on_ground(bearing, reach * ((F64(i) + 0.3 + 0.7 * noise(place, i)) / F64(count)).sqrt())
  })

  spots.sorted_by(spot => spot.y)
}

// The butterflies and honeycreepers, each of which circles the tile that it scores for.
import browser
import math { tau }
import ../rules/score { Prize }
import ../rules/tile { Tile }
import ./brush { Pen, blob, noise }
import ./camera { Point }

pub data Creature { kind: Prize, home: Tile }

pub fn census(tiles: [Tile]) -> List<Creature> {
  tiles.filter_map(home => score.wildlife(tiles, home).map(kind => Creature { kind, home }))
}

pub fn paint(pen: Pen, creatures: [Creature], seconds: F64) {
  for creature in creatures {
    time =
      seconds * (0.8 + 0.4 * noise(creature.home.place, 7)) + noise(creature.home.place, 8) * tau
    spot = camera.top(creature.home).plus(camera.on_ground(time, 0.26))
    pen.save()
    pen.translate(spot.x, spot.y - 0.16 + 0.04 * (time * 3.0).sin())
    if creature.kind == :honeycreepers { paint_bird(pen, time) } else { paint_butterfly(pen, time) }
    pen.restore()
  }
}

fn paint_butterfly(pen: Pen, time: F64) {
  pen.rotate(0.5 * (time * 2.0).sin())
  pen.scale(0.4 + 0.6 * (time * 8.0).sin().abs(), 1)
  for side in [-1.0, 1.0] {
    blob(pen, Point(0.034 * side, 0.035), 0.032, "#8fd0ff")
    blob(pen, Point(0.05 * side, -0.02), 0.047, "#f2faff")
    brush.stroke(pen, 0.009, "#2b5c8a")
  }

  brush.line(pen, [Point(0.0, -0.04), Point(0.0, 0.05)], 0.018, "#1b2a3a")
}

fn paint_bird(pen: Pen, time: F64) {
  // It faces the way that it's flying.
  pen.scale(if time.sin() > 0.0 { -1.15 } else { 1.15 }, 1.15)
  brush.polygon(pen, [Point(-0.05, 0.0), Point(-0.2, -0.03), Point(-0.19, 0.04)], "#1d1418")
  brush.line(pen, [Point(0.1, -0.04), Point(0.16, -0.035), Point(0.19, 0.0)], 0.018, "#ffc9a1")
  blob(pen, Point(0.0, 0.0), 0.1, "#ee2b2b", squash: 0.58)
  blob(pen, Point(0.075, -0.035), 0.048, "#ff3d35")
  blob(pen, Point(0.09, -0.045), 0.009, "#1d1418")
  wing_tip = Point(-0.07, -0.05 - 0.13 * (time * 11.0).sin())
  brush.polygon(pen, [Point(0.045, -0.01), wing_tip, Point(-0.06, 0.0)], "#1d1418")
}

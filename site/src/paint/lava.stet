// Molten rock, and the smoke and steam that it gives off.
import browser
import ../rules/flow { feeds }
import ../rules/tile { Tile }
import ./brush { Pen, noise }
import ./camera { Point, top }
import ./scene { Scene }

// A tile under lava, with plates of crust adrift on it.
pub fn paint_pool(pen: Pen, tile: Tile) {
  middle = top(tile)
  brush.hexagon(pen, middle, 1.0, "#a82310")
  brush.hexagon(pen, middle, 0.92, "#f2541b")
  for i, corner in camera.corners {
    plate = middle.toward(middle.plus(corner), 0.52 + 0.16 * noise(tile.place, i))
    size = 0.11 + 0.13 * noise(tile.place, i + 6)
    brush.hexagon(pen, plate, size + 0.05, "#ff9a2e")
    brush.hexagon(pen, plate, size, "#5c1a14")
  }
}

// The stream that runs through the pools, which shows what feeds each of them.
pub fn paint_stream(pen: Pen, scene: Scene, seconds: F64) {
  molten = scene.flow.map(index => scene.tiles[index])
  for tile in molten {
    paint_glow(pen, top(tile), 0.2 + 0.05 * (seconds * 3.0 + top(tile).x).sin())
  }

  pen.begin_path()
  for i, tile in molten {
    source = molten[..i].last_where(earlier => feeds(earlier, tile)) else continue
    start = if source.is_vent() { camera.crater(source) } else { top(source) }
    bend = start.toward(top(tile), 0.5).plus(camera.on_ground(noise(tile.place, 9) * 6.0, 0.16))
    pen.move_to(start.x, start.y)
    pen.quadratic_curve_to(bend.x, bend.y, top(tile).x, top(tile).y)
  }

  brush.stroke(pen, 0.23, "#ff7d1f")
  brush.stroke(pen, 0.14, "#ffb733")
  pen.set_line_dash([0.14, 0.22])
  pen.line_dash_offset = -seconds * 0.5
  brush.stroke(pen, 0.055, "#fff0a8")
  pen.set_line_dash(List<F64>())
}

// In the future, only a glowing rim is left of the lava on each tile. It's painted over the plants,
// which would hide most of it.
pub fn paint_rims(pen: Pen, scene: Scene, seconds: F64) {
  molten = scene.flow.map(index => scene.tiles[index]).filter(tile => not tile.is_vent())

  // The bright rims cover this faint line, except where a ridge hides them.
  trace_rims(pen, molten)
  brush.stroke(pen, 0.04, "#ffb06066")
  for tile in molten {
    pen.save()
    for front in scene.tiles {
      if camera.hides(front, tile) { brush.mask(pen, camera.column(front), top(tile)) }
    }

    trace_rims(pen, [tile])
    brush.stroke(pen, 0.17, "rgb(255 100 20 / {0.3 + 0.08 * (seconds * 3.0).sin()})")
    brush.stroke(pen, 0.08, "#f2541b")
    brush.stroke(pen, 0.03, "#ffd45e")
    pen.restore()
  }
}

fn trace_rims(pen: Pen, tiles: [Tile]) {
  pen.begin_path()
  for tile in tiles { brush.trace_hexagon(pen, top(tile), 0.87) }
}

fn paint_glow(pen: Pen, middle: Point, strength: F64) {
  glow = pen.create_radial_gradient(middle.x, middle.y, 0.2, middle.x, middle.y, 1.0)
  glow.add_color_stop(0, "rgb(255 130 30 / {strength * 1.6})")
  glow.add_color_stop(1, "rgb(255 90 20 / 0)")
  pen.fill_style = glow
  pen.fill_rect(middle.x - 1.0, middle.y - 1.0, 2, 2)
}

// Smoke from the vent, steam where lava meets the sea, and fire where it's in the old forest.
pub fn paint_fumes(pen: Pen, scene: Scene, seconds: F64) {
  for index in scene.flow {
    tile = scene.tiles[index]
    time = seconds + noise(tile.place, 4) * 9.0
    if tile.is_vent() {
      paint_plume(pen, camera.crater(tile), 1.7, "214 204 204", time * 0.14)
    }

    if not scene.shows_lava() { continue }
    if tile.is_sea() { paint_plume(pen, top(tile), 1.0, "255 255 255", time * 0.3) }
    if tile.cover == :old_forest { paint_fire(pen, tile, time) }
  }
}

fn paint_plume(pen: Pen, base: Point, height: F64, rgb: Str, time: F64) {
  puffs = 9
  for i in 0..puffs {
    life = (time + F64(i) / F64(puffs)).floor_mod(1.0)
    drift = 0.45 * life * life + 0.1 * life * (F64(i) * 2.4).sin()
    opacity = 0.36 * min(life * 6.0, 1.0) * (1.0 - life)
    middle = base.moved(drift * height, -life * height)
    brush.blob(pen, middle, 0.08 + 0.2 * life * height, "rgb({rgb} / {opacity})")
  }
}

fn paint_fire(pen: Pen, tile: Tile, time: F64) {
  for i, offset in brush.scatter(tile.place, 3, 0.3) {
    root = top(tile).plus(offset)
    flicker = (time * 7.0 + F64(i) * 2.0).sin()
    for (size, color) in [(1.0, "#d9280f"), (0.65, "#ffd45e")] {
      tip = root.moved(0.05 * flicker, -(0.55 + 0.05 * flicker) * size)
      brush.polygon(
        pen,
        [root.moved(-0.15 * size, -0.03), tip, root.moved(0.15 * size, -0.03)],
        color,
      )
      brush.blob(pen, root, 0.15 * size, color, squash: 0.8)
    }

    fork = root.moved(0.0, -0.08)
    brush.line(
      pen,
      [root.moved(0.0, 0.1), fork, root.moved(-0.09, -0.2), fork, root.moved(0.08, -0.24)],
      0.04,
      "#241416",
    )
  }
}

// The pointer picks what's painted under it. The shapes here are measured from the picture, and
// don't come from the code that they check.
import math { tau }
import random { Rng }
import ../rules/game { Game }
import ../rules/samples { lay_at_random, random_game }
import ../rules/terrain
import ./camera { top }
import ./scene { Lens }

fn random_scene(island: Int, lens: Lens, edit rng: Rng) -> Scene {
  game = random_game(island, edit rng, turns: 6, tries: 400)
  Scene {
    lens,
    tiles: game.tiles,
    flow: game.flow,
    ember_tiles: game.ember_tiles(),
    hollow_ember_tiles: game.hollow_ember_tiles(),
  }
}

fn in_oval(middle: Point, width: F64, height: F64, edit rng: Rng) -> Point {
  (bearing, reach) = (rng.float() * tau, rng.float().sqrt() / 2.0)
  middle.moved(width * reach * bearing.cos(), height * reach * bearing.sin())
}

// A point in the crater, or on the slopes, which widen from there down to the vent's own top.
fn on_volcano(base: Point, edit rng: Rng) -> Point {
  mouth = base.moved(0.0, -0.42)
  if rng.below(2) == 0 { return in_oval(mouth, 0.5, 0.275, edit rng) }
  down = rng.float() * 0.54
  mouth.moved((rng.float() - 0.5) * (0.48 + 0.5 * down / 0.54), down)
}

// The tile and the middle of each ember, hollow or not.
fn embers_in(scene: Scene) -> List<(Int, Point)> {
  rows: List<List<F64>> = [[0.0], [-0.115, 0.115], [-0.23, 0.0, 0.23]]
  down = if scene.lens is :heights | :ages { 0.22 } else { 0.0 }
  (scene.ember_tiles + scene.hollow_ember_tiles).flat_map(index => {
    tile = scene.tiles[index]
    rows[tile.cost() - 1].map(right => (index, top(tile).moved(right, down)))
  })
}

test "all of the volcano that no ember covers is the vent" (island: u16, luck: u16, lens: Lens) {
  var rng = random.new(luck)
  scene = random_scene(island, lens, edit rng)
  (vent, embers) = (scene.flow[0], embers_in(scene))
  for _ in 0..100 {
    point = on_volcano(top(scene.tiles[vent]), edit rng)
    if embers.any(((_, middle)) => middle.distance(point) <= 0.133) { continue }
    expect tile_picked_at(scene, point) == vent and (tile_aimed_at(scene, point) else vent) == vent
  }
}

test "all of an ember picks its tile, and a drag lays an ordinary one too where the tile shows" (
  island: u16,
  luck: u16,
  lens: Lens,
) {
  var rng = random.new(luck)
  scene = random_scene(island, lens, edit rng)
  for (index, middle) in embers_in(scene) {
    for _ in 0..10 {
      point = in_oval(middle, 0.266, 0.266, edit rng)
      expect tile_picked_at(scene, point) == index
      if scene.hollow_ember_tiles.has(index) {
        expect tile_aimed_at(scene, point)
          == tile_aimed_at(Scene { ..scene, hollow_ember_tiles: [] }, point)
      } else if camera.tile_shown_at(scene.tiles, point) == index
          and scene.tiles[index].cover != :old_forest {
        expect tile_aimed_at(scene, point) == index
      }
    }
  }
}

// Land of any height beside any other, as late in a game, with a long flow on it.
fn rugged_scene(lens: Lens, edit rng: Rng) -> Scene {
  var tiles = terrain.new_game(1).tiles
  for edit tile in tiles {
    if not tile.is_vent() { tile.elevation = rng.below(12) - 3 }
  }

  var game = Game(tiles, [30])
  lay_at_random(edit game, 400, edit rng)
  Scene {
    lens,
    tiles,
    flow: game.flow,
    ember_tiles: game.ember_tiles(),
    hollow_ember_tiles: game.hollow_ember_tiles(),
  }
}

// Tiles are painted in order, so only a later one can hide part of another's top.
test "a tile's top picks nothing that's behind it, except by an ember" (luck: u16, lens: Lens) {
  var rng = random.new(luck)
  scene = rugged_scene(lens, edit rng)
  embers = embers_in(scene)
  for index, tile in scene.tiles {
    point = in_oval(top(tile), 0.95, 0.75, edit rng)
    if embers.any(((_, middle)) => middle.distance(point) <= 0.133) { continue }
    expect tile_picked_at(scene, point) is some(picked) and picked >= index
    if tile_aimed_at(scene, point) is some(laid) { expect laid == tile_picked_at(scene, point) }
  }
}

test "a drag aims at a tile that it passes near the middle of, if nothing hides that" (
  luck: u16,
  lens: Lens,
) {
  var rng = random.new(luck)
  scene = rugged_scene(lens, edit rng)
  for index, tile in scene.tiles {
    point = in_oval(top(tile), 0.6, 0.6, edit rng)
    if camera.tile_shown_at(scene.tiles, point) == index {
      expect tile_aimed_at(scene, point) == index
    }
  }
}

test "over any ember, a drag lays only the tile that shows, and a forest only near its middle" (
  luck: u16,
  lens: Lens,
) {
  var rng = random.new(luck)
  scene = rugged_scene(lens, edit rng)
  for (_, middle) in embers_in(scene) {
    for _ in 0..10 {
      point = in_oval(middle, 0.266, 0.266, edit rng)
      laid = tile_aimed_at(scene, point) else continue
      expect laid == camera.tile_shown_at(scene.tiles, point)
      tile = scene.tiles[laid]
      if tile.cover == :old_forest { expect top(tile).distance(point) <= 0.3 }
    }
  }
}

test "however quick a drag is, it meets each tile that its line crosses" (luck: u16) {
  var rng = random.new(luck)
  tiles = rugged_scene(:island, edit rng).tiles
  from = in_oval(Point(0.0, 0.0), 12.0, 9.0, edit rng)
  to = in_oval(from, 4.0, 4.0, edit rng)
  met = ([from] + points_along(tiles, from, to)).map(point => camera.tile_shown_at(tiles, point))

  // A line can go in and out of one tile by the tip of another, so that is left out.
  var crossed: List<Int?> = [camera.tile_shown_at(tiles, from)]
  for step in 1..=400 {
    index = camera.tile_shown_at(tiles, from.toward(to, F64(step) / 400.0))
    if crossed[crossed.size - 1] != index { crossed.push(index) }
  }

  for i in 1..crossed.size - 1 {
    expect met.has(crossed[i]) or crossed[i - 1] == crossed[i + 1]
  }
}

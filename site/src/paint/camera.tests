import random
import ../rules/terrain

test "the middle of each tile of a new island is in view, and picks that tile" {
  tiles = terrain.new_game(each(1..20)).tiles
  camera = each(Camera { width: 900.0, height: 500.0 }, Camera { width: 360.0, height: 700.0 })
  for index, tile in tiles {
    pixel = camera.to_pixels(top(tile))
    expect 0.0 < pixel.x < camera.width and 0.0 < pixel.y < camera.height
    expect tile_shown_at(tiles, camera.to_picture(pixel)) == index
  }
}

test "a tall tile hides the one behind it, and open ocean picks nothing" {
  behind = Tile { place: Hex { q: 1, r: -2 }, elevation: 1 }
  tower = Tile { place: Hex { q: 0, r: 0 }, elevation: 12 }
  expect tile_shown_at([behind, tower], top(behind)) == 1
  expect tile_shown_at([behind, tower], foot(tower.place)) == 1
  expect tile_shown_at([behind, tower], Point { x: 0.6, y: 0.0 }) is none
}

test "the cone hides only what it's painted over, and a tall tile in front hides the cone" {
  behind = Tile { place: Hex { q: 1, r: -1 }, elevation: 7 }
  vent = Tile { place: Hex { q: 0, r: 0 }, elevation: 7 }
  ridge = Tile { place: Hex { q: 0, r: 1 }, elevation: 8 }
  expect tile_shown_at([behind, vent], crater(vent).moved(0.01, -0.13)) == 1
  expect tile_shown_at([behind, vent], crater(vent).moved(0.01, -0.15)) == 0
  expect tile_shown_at([behind, vent], crater(vent).moved(0.25, 0.05)) == 1
  expect tile_shown_at([behind, vent], crater(vent).moved(0.28, 0.05)) == 0
  expect tile_shown_at([vent, ridge], top(vent).moved(0.3, 0.25)) == 1
}

test "a column masks a top just where the pointer finds it in front" (luck: u16) {
  var rng = random.new(luck)
  tile = Tile { place: Hex { q: 3, r: 0 }, elevation: rng.below(8) - 2 }
  place = Hex { q: 1 + rng.below(4), r: rng.below(5) - 1 }
  front = Tile { place, elevation: rng.below(14) - 2 }
  if place == tile.place { return }
  for _ in 0..50 {
    point = top(tile).plus(on_ground(rng.float() * tau, 0.49 * rng.float()))
    is_covered = place.r > 0 and tile_shown_at([tile, front], point) == 1
    expect (hides(front, tile) and is_inside(column(front).reversed(), point)) == is_covered
  }
}

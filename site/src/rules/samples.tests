// Islands, flows and games for the tests, and a way to write a whole island down. A tile of a real
// island is named by its q and r, with the vent at (0, 0).
import random { Rng }
import ./game { Game }
import ./hex { Hex }
import ./journal { Move }
import ./terrain
import ./tile { Cover, Tile }

// A whole game on island 2027, as the page saves it, with a line for each turn. It has branches,
// lifts, and a sleep that drops a flow.
const long_game_file: [u8] = embed "long_game.json"
pub const long_game = long_game_file.utf8_lossy().replace("\n", "")

const first_tiles = terrain.new_game(1).tiles

// A tile's number in a flow or a save, which is the same on every island.
pub fn index_of(q: Int, r: Int) -> Int {
  first_tiles.find_where(tile => tile.place == Hex { q, r }) else panic("no such tile")
}

pub fn lays(places: [(Int, Int)]) -> List<Move> { places.map(((q, r)) => Move.lay(index_of(q, r))) }

pub fn sleeps(count: Size) -> List<Move> { List.filled(count, Move.sleep) }

// On island 1, due east of the vent are three tiles of bare rock, and then sea that's 1, 2 and 3
// deep. This flow just reaches it.
pub const east: List<(Int, Int)> = [(1, 0), (2, 0), (3, 0), (4, 0)]

// This flow uses all of the first turn's lava.
pub const full_flow: List<(Int, Int)> = east + [(5, 0), (4, -1), (3, 1)]

// This flow buries four tiles of old forest.
pub const through_forest: List<(Int, Int)> = [(0, 1), (0, 2), (1, 2), (1, 1), (2, 2)]

// Ten turns of sleep, but for the east run in turn 8.
pub fn turn_11() -> List<Move> { sleeps(7) + lays(east) + [Move.harden] + sleeps(2) }

// Three turns that raise (0, -1) and (-1, -1) to height 7, in front of old forest at height 3.
pub fn ridge_moves() -> List<Move> {
  west = [(-1, -1), (-2, -1), (-3, -1)]
  flows: List<List<(Int, Int)>> = [
    [(-1, 0)] + west,
    [(0, -1)] + west + [(-4, -1)],
    [(0, -1)] + west + [(-4, -1), (-5, -1)],
  ]
  flows.flat_map(flow => lays(flow) + [Move.harden])
}

// Tries to lay this many tiles, from anywhere on the map. Most are refused.
pub fn lay_at_random(edit game: Game, tries: Int, edit rng: Rng) {
  for _ in 0..tries { _ = game.lay(rng.below(game.tiles.size)) }
}

// A game of random flows, stopped partway through one of its first `turns`.
pub fn random_game(
  island: Int,
  edit rng: Rng,
  turns: Int = terrain.turn_count,
  tries: Int = 600,
) -> Game {
  var game = terrain.new_game(island)
  for turn in 0..=rng.below(turns) {
    if turn > 0 { expect game.harden() or game.sleep() }
    lay_at_random(edit game, rng.below(tries), edit rng)
  }

  game
}

// Really plays the game to its end.
pub fn played_out(take game: Game, keeps_flow: Bool) -> Game {
  if keeps_flow { _ = game.harden() }
  while game.sleep() {}
  game
}

// A row of bare tiles that runs east from the vent, so that a tile's index is its distance.
pub fn row(elevations: [Int]) -> List<Tile> {
  List.filled_by(elevations.size, q => Tile { place: Hex { q, r: 0 }, elevation: elevations[q] })
}

// All that there is to know about a whole map, row by row. Land shows its height, its cover and its
// age, so 4f3 is ferns at height 4, on rock that's 3 turns old. The sea shows its depth.
pub fn chart(tiles: [Tile]) -> Text {
  var text = ""
  for i, tile in tiles {
    if i == 0 or tile.place.r != tiles[i - 1].place.r {
      text = text.trim_end() + "\n" + " ".repeat(39 + 6 * tile.place.q + 3 * tile.place.r)
    }

    text.add(symbol(tile).pad_end(6))
  }

  text.trim_end()[1..]
}

fn symbol(tile: Tile) -> Text {
  if tile.elevation <= 0 { return "~{-tile.elevation}" }
  "{tile.elevation}{letter(tile.cover)}{tile.age}"
}

table letter(cover: Cover) -> Str {
  :bare       => "."
  :lichen     => "l"
  :ferns      => "f"
  :shrubs     => "s"
  :trees      => "t"
  :old_forest => "T"
}

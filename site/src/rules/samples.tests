// Islands and a saved game for the tests, and a way to write a whole island down.
import ./hex { Hex }
import ./tile { Cover, Tile }

// A whole game on island 2027, as the page saves it, with a line for each turn. It has branches,
// lifts, and a sleep that drops a flow.
const long_game_file: [u8] = embed "long_game.json"
pub const long_game = long_game_file.utf8_lossy().replace("\n", "")

// A row of bare tiles that runs east from the vent, so that a tile's index is its distance.
pub fn row(elevations: [Int]) -> List<Tile> {
  List.filled_by(elevations.size, q => Tile { place: Hex { q, r: 0 }, elevation: elevations[q] })
}

// All that there is to know about a whole map, row by row. Land shows its height, its cover and its
// age, so 4f3 is ferns at height 4, on rock that's 3 turns old. The sea shows its depth.
pub fn chart(tiles: [Tile]) -> Text {
  var text = ""
  for i, tile in tiles {
    if i == 0 or tile.place.r != tiles[i - 1].place.r {
      text = text.trim_end() + "\n" + " ".repeat(39 + 6 * tile.place.q + 3 * tile.place.r)
    }

    text.add(symbol(tile).pad_end(6))
  }

  text.trim_end()[1..]
}

fn symbol(tile: Tile) -> Text {
  if tile.elevation <= 0 { return "~{-tile.elevation}" }
  "{tile.elevation}{letter(tile.cover)}{tile.age}"
}

table letter(cover: Cover) -> Str {
  :bare       => "."
  :lichen     => "l"
  :ferns      => "f"
  :shrubs     => "s"
  :trees      => "t"
  :old_forest => "T"
}

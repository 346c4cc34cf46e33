import ./hex { Hex }
import ./samples { row }

// From the vent: a bare slope, a forest, a shallow, deep water, and a forest on an islet.
fn coast() -> Game {
  var tiles = row([4, 3, 2, -1, -2, 1]).map(tile => Tile { ..tile, age: 20 })
  tiles[2].cover = :old_forest
  tiles[5].cover = :old_forest
  Game(tiles, [4, 5, 9, 9])
}

fn pour(edit game: Game, targets: [Int]) {
  for target in targets { expect game.lay(target) }
  expect game.harden()
}

test "a flow buries what it covers, raises it, and makes new coast" {
  var game = coast()
  pour(edit game, [1, 2, 3])
  expect game.tiles.map(tile => tile.elevation) == [4, 4, 3, 1, -2, 1]
  expect game.tiles.map(tile => tile.cover.stage) == [0, 0, 0, 0, 0, 4]
  expect game.flow == [0] and game.lava_left() == 5
}

test "a flow can't harden until it reaches the sea, or outrun its lava" {
  var game = coast()
  expect game.lay(1) and game.lay(2) and not game.harden()
  expect game.lay(3) and game.lava_left() == 1 and not game.lay(4)
}

test "a tile's age counts the turns since it was last covered" {
  var game = coast()
  pour(edit game, [1, 2, 3])
  expect game.sleep() and game.sleep()
  expect (game.tiles[3].age, game.tiles[3].cover, game.tiles[5].age) == (2, :lichen, 23)
  pour(edit game, [1, 2, 3, 4])
  expect (game.tiles[3].age, game.tiles[3].cover, game.tiles[5].age) == (0, :bare, 24)
  expect game.tiles_after(4) == game.tiles and game.tiles_after(3)[3].age == 2
}

test "a forest that's buried seeds nothing in that turn" {
  var tiles = row([4, 3, -1, 1]).map(tile => Tile { ..tile, age: 20 })
  tiles[1].cover = :old_forest
  var game = Game(tiles, [9])
  pour(edit game, [1, 2])
  expect game.tiles[3].cover == :bare
}

test "a channel that's used too often rises above the vent" {
  var game = coast()
  pour(edit game, [1, 2, 3])
  pour(edit game, [1, 2, 3, 4])
  expect game.obstacle(1) == :uphill
}

test "sleeping drops the flow, and nothing moves after the last turn" {
  var game = coast()
  expect game.lay(1) and game.lay(2)
  for _ in 0..4 { expect game.sleep() }
  expect game.tiles[2].cover == :old_forest
  expect game.is_over() and not game.lay(1) and not game.sleep() and not game.harden()
}

test "the last tile is the newest that's still molten, and never the vent" {
  var game = coast()
  expect game.last_tile() is none
  expect game.lay(1) and game.lay(2) and game.lay(3) and game.last_tile() == 3
  expect game.lift(2) and game.last_tile() == 1
  expect game.lay(2) and game.last_tile() == 2
  expect game.sleep() and game.last_tile() is none
}

// Tiles that lie off the row, each by its q, r and elevation.
fn beside(spots: [(Int, Int, Int)]) -> List<Tile> {
  spots.map(((q, r, elevation)) => Tile { place: Hex { q, r }, elevation })
}

test "a lift that reorders the flow doesn't change which tile is the last" {
  var game = Game(row([5, 4, 3, -1]) + beside([(0, 1, 3), (1, 1, 3)]), [9])
  for target in 1..=5 { expect game.lay(target) }
  expect game.lift(1) and game.flow == [0, 4, 5, 2, 3] and game.last_tile() == 5
}

test "the last tile moves only where there's too little lava, and only if it frees enough" {
  var game = Game(row([5, 4]) + beside([(-1, 0, -1), (-1, 1, -2), (0, -1, -3)]), [2])
  expect game.obstacle_to_move(4) == :too_little_lava and not game.move_last(4)
  expect game.lay(1) and game.ember_tiles() == [2] and game.hollow_ember_tiles() == [3]
  expect game.obstacle_to_move(4) == :too_little_lava
  for target in [-1, 0, 1, 2, 4, 5] { expect not game.move_last(target) }
  expect game.move_last(3) and game.flow == [0, 3] and game.lava_left() == 0
  expect game.last_tile() == 3 and game.hollow_ember_tiles() == [1, 2]
}

test "the last tile can't move to one that only it leads to" {
  var game = Game(row([5, 4, 3]), [1])
  expect game.lay(1) and game.obstacle_to_move(2) == :only_way_there and not game.move_last(2)
}

test "a last tile that feeds other lava can move only to a tile that feeds it too" {
  // Tiles 4 and 5 are a way round tile 1 to the north, and 6 and 7 are one to the south.
  others = beside([(1, -1, 3), (2, -1, -2), (0, 1, 3), (1, 1, -1), (-1, 0, -2)])
  var game = Game(row([5, -1, -1, -2]) + others, [5])
  for target in [4, 1, 2, 6, 7] { expect game.lay(target) }
  expect game.lift(1) and game.last_tile() == 7 and game.hollow_ember_tiles() == [5]
  expect game.obstacle_to_move(8) == :feeds_others and game.obstacle_to_move(3) == :only_way_there
  expect game.move_last(5) and game.flow == [0, 4, 6, 5, 2] and game.last_tile() == 5
}

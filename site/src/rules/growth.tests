import ./samples { row }
import ./tile { plants }

// A long ridge of bare rock, with old forest on the tile beside the vent.
fn ridge(age: Int) -> List<Tile> {
  var tiles = row([1; 12]).map(tile => Tile { ..tile, age })
  tiles[1].cover = :old_forest
  tiles
}

test "lichen reaches four tiles in a turn, and never the crater" {
  expect grow(ridge(1)).map(tile => tile.cover.stage) == [0, 4, 1, 1, 1, 1, 0, 0, 0, 0, 0, 0]
}

test "on old rock, the plants follow one another a turn apart" {
  var tiles = ridge(50)
  for _ in 0..4 { tiles = grow(tiles) }
  expect tiles.map(tile => tile.cover.stage) == [0, 4, 4, 3, 3, 3, 2, 2, 2, 2, 2, 1]
  expect tiles[2].cover == :trees
}

test "each plant has its own age of rock and its own range" {
  (before, plant, age, range) = each(
    (Cover.bare, Cover.lichen, 1, 4),
    (Cover.lichen, Cover.ferns, 3, 3),
    (Cover.ferns, Cover.shrubs, 6, 2),
    (Cover.shrubs, Cover.trees, 9, 1),
  )
  expect grown(before, age, range) == plant
  expect grown(before, age - 1, range) == before
  expect grown(before, age, range + 1) == before
}

// What becomes of a tile that's this far from the only parent.
fn grown(cover: Cover, age: Int, distance: Int) -> Cover {
  var tiles = ridge(age)
  tiles[1 + distance].cover = cover
  grow(tiles)[1 + distance].cover
}

test "seeds cross the sea, but don't grow in it" {
  var tiles = ridge(1)
  tiles[2].elevation = -1
  expect grow(tiles)[2..4].map(tile => tile.cover) == [:bare, :lichen]
}

test "an island with no survivors stays bare" {
  var tiles = ridge(50)
  tiles[1].cover = :bare
  expect grow(tiles) == tiles
}

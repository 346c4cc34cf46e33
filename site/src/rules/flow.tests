import ./hex { Hex }
import ./samples { row }

test "lava runs downhill or on the level, but not uphill" {
  expect obstacle(row([5, 4]), [0], 1, 9) is none
  expect obstacle(row([5, 5]), [0], 1, 9) is none
  expect obstacle(row([5, 6]), [0], 1, 9) == :uphill
  expect obstacle(row([5, 2, 3]), [0, 1], 2, 9) == :uphill
}

test "lava can't jump, leave the map or cover a tile twice" {
  tiles = row([5, 4, 3])
  expect obstacle(tiles, [0], 2, 9) == :out_of_touch
  expect obstacle(tiles, [0], each(-1, 3), 9) == :off_the_map
  expect obstacle(tiles, [0, 1], each(0, 1), 9) == :already_molten
}

test "a flow can branch from any tile of it that's high enough" {
  tiles = row([5, 1]) + [Tile { place: Hex { q: 0, r: 1 }, elevation: 4 }]
  expect obstacle(tiles, [0, 1], 2, 9) is none
}

test "the sea is level whatever its depth, and lava can't climb out of it" {
  tiles = row([5, -3, -1, 1])
  expect obstacle(tiles, [0, 1], 2, 9) is none
  expect obstacle(tiles, [0, 1, 2], 3, 9) == :uphill
}

test "land takes one measure of lava, and the sea as many as it's deep" {
  tiles = row([5, 4, -1, -3])
  expect lava_used(tiles, [0, 1, 2, 3]) == 5
  expect obstacle(tiles, [0, 1, 2], 3, 3) is none
  expect obstacle(tiles, [0, 1, 2], 3, 2) == :too_little_lava
  expect reaches_sea(tiles, [0, 1, 2]) and not reaches_sea(tiles, [0, 1])
}

test "after a lift, a tile comes after the way round that now feeds it" {
  round = [Hex { q: 0, r: 1 }, Hex { q: 1, r: 1 }].map(place => Tile { place, elevation: 3 })
  tiles = row([5, 4, 3, -1]) + round
  expect after_lift(tiles, [0, 1, 2, 3, 4, 5], 1) == [0, 4, 5, 2, 3]
  expect after_lift(tiles, [0, 1, 2, 3, 4, 5], 4) == [0, 1, 2, 3, 5]
}

import ./rules/samples { row }

test "a vent that's walled in is told to sleep" {
  expect next_step(Game(row([3, 4, -1]), [9]))
    == "The vent is walled in by its own flows. Let it sleep."
}

test "the last of the old forest gets its own warning" {
  var tiles = row([3, 2, 1])
  tiles[1].cover = :old_forest
  tiles[2].cover = :old_forest
  var game = Game(tiles, [9])
  expect warning(game) is none
  expect game.lay(1) and warning(game) == "This buries 1 tile of old forest."
  expect game.lay(2) and warning(game) == "This buries the last of the old forest."
}

test "every island has its forests, room to grow, and plants no older than their rock" (
  island: u32,
) {
  tiles = new_game(island).tiles
  expect tiles.count(tile => tile.cover == :old_forest) == 12
  expect tiles.count(tile => tile.is_vent()) == 1
  expect 30 <= tiles.count(tile => tile.is_land()) <= 55
  expect Set.of(tiles.map(tile => tile.place)).size == 163
  expect tiles.all(tile => tile.age >= tile.cover.min_age and tile.cover != :trees)
  expect tiles.all(tile => tile.is_land() or tile.cover == :bare)
}

test "the first flow can always reach the sea and spare the forest" (island: u32) {
  expect can_spare_forest(new_game(island))
}

// Tries each way to go on from the tile that was laid last.
fn can_spare_forest(game: Game) -> Bool {
  if game.can_harden() { return true }
  tip = game.tiles[game.flow[game.flow.size - 1]]
  for index, tile in game.tiles {
    if tile.cover == :old_forest or not tile.place.touches(tip.place) { continue }
    var next = copy game
    if next.lay(index) and can_spare_forest(next) { return true }
  }

  false
}

test "a number always gives the same island, and the next gives another" {
  expect new_game(7) == new_game(7) and new_game(7).tiles != new_game(8).tiles
}

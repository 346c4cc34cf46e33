import ./samples { chart }

test "every island has its forests, room to grow, and plants no older than their rock" (
  island: u32,
) {
  tiles = new_game(island).tiles
  expect tiles.count(tile => tile.cover == :old_forest) == 12
  expect tiles.count(tile => tile.is_vent()) == 1
  expect 30 <= tiles.count(tile => tile.is_land()) <= 55
  expect Set.of(tiles.map(tile => tile.place)).size == 163
  expect tiles.all(tile => tile.age >= tile.cover.min_age and tile.cover != :trees)
  expect tiles.all(tile => tile.is_land() or tile.cover == :bare)
}

test "the first flow can always reach the sea and spare the forest" (island: u32) {
  expect can_spare_forest(new_game(island))
}

// Tries each way to go on from the tile that was laid last.
fn can_spare_forest(game: Game) -> Bool {
  if game.can_harden() { return true }
  tip = game.tiles[game.flow[game.flow.size - 1]]
  for index, tile in game.tiles {
    if tile.cover == :old_forest or not tile.place.touches(tip.place) { continue }
    var next = copy game
    if next.lay(index) and can_spare_forest(next) { return true }
  }

  false
}

test "a number always gives the same island, and the next gives another" {
  expect new_game(7) == new_game(7) and new_game(7).tiles != new_game(8).tiles
}

// The next two tests record the islands that saved games were played on. If one fails, those games
// would now open differently, so mend the code and leave the record alone.
test "island 1 is as it has always been" {
  game = new_game(1)
  expect game.supplies == [8, 7, 10, 13, 11, 9, 12, 14, 12, 12, 13, 16, 13, 13]
  expect chart(game.tiles) == """
                            ~2    ~2    ~2    ~2    ~2    ~2
                   ~3    ~2    ~2    ~1    ~1    ~1    ~2    ~2    ~3
                ~3    ~3    ~2    ~1    ~1    ~1    ~1    ~1    ~2    ~3
             ~3    ~3    ~2    ~1    ~1    ~1    ~1    ~1    ~1    ~2    ~3
          ~3    ~3    ~2    ~1    ~1    2T100 3T100 2f3   2f3   ~1    ~2    ~3
       ~3    ~3    ~2    ~1    2f4   3T100 4T100 4f3   3f3   2f3   ~1    ~2    ~3
    ~3    ~3    ~2    ~1    3f4   4f4   5l1   5f3   4f3   2f3   ~1    ~2    ~3    ~3
       ~3    ~2    ~1    1f4   3f4   5f4   7.0   5.0   4.0   1.0   ~1    ~2    ~3
    ~3    ~2    ~1    ~1    3s6   4T100 4s6   5T100 3T100 1.0   ~1    ~2    ~2    ~3
       ~2    ~2    ~1    ~1    2T100 3T100 4l2   3T100 1T100 ~1    ~1    ~2    ~2
          ~2    ~1    ~1    ~1    2T100 2l2   2l2   1l2   ~1    ~1    ~1    ~2
             ~2    ~1    ~1    ~1    2l2   2l2   ~1    ~1    ~1    ~1    ~2
                ~2    ~1    ~1    ~1    ~1    ~1    ~1    ~2    ~2    ~2
                   ~2    ~2    ~2    ~2    ~2    ~2    ~2    ~3    ~2
                            ~2    ~3    ~3    ~3    ~3    ~3
    """
}

test "every island that can be chosen is as it has always been" {
  set_time_limit(5m)
  var sum: u32 = 0
  for island in 1..=99_999 {
    game = new_game(island)
    for supply in game.supplies { mix(edit sum, supply) }
    for tile in game.tiles {
      mix(edit sum, tile.place.q * 100 + tile.place.r)
      mix(edit sum, tile.elevation * 10_000 + tile.age * 10 + tile.cover.stage)
    }
  }

  expect sum == 1_961_595_292
}

// One step of a checksum, which depends on the order of its numbers.
fn mix(edit sum: u32, number: Int) { sum = sum *% 16_777_619 +% u32.wrap(number) }

import ./rules/samples { row }

type Age = Int where 0 <= it <= 10

test "the notes promise a plant just when the turn brings one" (ground: List<(Cover, Age, Bool)>) {
  var tiles = row(List.filled(ground.size, 1)), flow = List<Int>()
  for index, (cover, age, is_molten) in ground {
    tiles[index] = Tile { ..tiles[index], cover, age }
    if is_molten { flow.push(index) }
  }

  for index, tile in turn.after_turn(tiles, flow) {
    is_promised = describe(tiles, flow, index).outlook.contains("will arrive in 1 turn")
    expect is_promised == (tile.cover.stage > tiles[index].cover.stage)
  }
}

test "the notes say when a parent is too far away, or about to be buried" {
  var tiles = row([1; 7])
  tiles[1].cover = :old_forest
  expect describe(tiles, [0], 6).outlook
    == "Lichen can't get here yet. The nearest parent is 5 tiles away."
  expect describe(tiles, [0, 1], 2).outlook == "Nothing is left on the island to seed lichen."
}

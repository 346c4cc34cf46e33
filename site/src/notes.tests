import ./rules/game { Game }
import ./rules/samples { row }

type Age = Int where 0 <= it <= 10

test "the notes promise a plant just when the turn brings one" (ground: List<(Cover, Age, Bool)>) {
  var tiles = row(List.filled(ground.size, 1)), flow = List<Int>()
  for index, (cover, age, is_molten) in ground {
    tiles[index] = Tile { ..tiles[index], cover, age }
    if is_molten { flow.push(index) }
  }

  for index, tile in turn.after_turn(tiles, flow) {
    is_promised = describe(tiles, flow, index, 1).outlook.contains("will arrive in 1 turn")
    expect is_promised == (tile.cover.stage > tiles[index].cover.stage)
  }
}

type TurnCount = Size where it <= 10

test "what the notes foretell comes true before the game is over" (
  ground: List<(Cover, Age)>,
  turns_left: TurnCount,
) {
  var tiles = row(List.filled(ground.size + 1, 1))
  for i, (cover, age) in ground { tiles[i + 1] = Tile { ..tiles[i + 1], cover, age } }
  var game = Game(tiles, List.filled(turns_left, 0))
  while game.sleep() {}

  for index, tile in tiles {
    outlook = describe(tiles, [0], index, turns_left).outlook
    if outlook.contains(" before ") { expect game.tiles[index].cover == tile.cover }
    if outlook.contains(" yet") { expect turns_left > 0 }
    if outlook.words().list().filter_map(word => word.to_int()).first() is some(turns)
        and outlook.contains(" turn") {
      plant = growth.next_plant(tile) else panic("nothing more can grow here")
      expect turns <= turns_left and game.tiles_after(turns)[index].age >= plant.min_age
    }
  }
}

test "the notes say when a parent is too far away, or about to be buried" {
  var tiles = row([1; 7])
  tiles[1].cover = :old_forest
  expect describe(tiles, [0], 6, 1).outlook
    == "Lichen can't get here yet. The nearest parent is 5 tiles away."
  expect describe(tiles, [0, 1], 2, 1).outlook == "Nothing is left on the island to seed lichen."
}

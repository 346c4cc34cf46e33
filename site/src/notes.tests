import random
import ./rules/game { Game }
import ./rules/samples { played_out, random_game, row }

type Age = Int where 0 <= it <= 10

test "the notes promise a plant just when the turn brings one" (ground: List<(Cover, Age, Bool)>) {
  var tiles = row(List.filled(ground.size, 1)), flow = List<Int>()
  for index, (cover, age, is_molten) in ground {
    tiles[index] = Tile { ..tiles[index], cover, age }
    if is_molten { flow.push(index) }
  }

  for index, tile in turn.after_turn(tiles, flow) {
    is_promised = describe(tiles, flow, index, 1).sentence.contains("will arrive in 1 turn")
    expect is_promised == (tile.cover.stage > tiles[index].cover.stage)
  }
}

type TurnCount = Size where it <= 10

test "what the notes foretell comes true before the game is over" (
  ground: List<(Cover, Age)>,
  turns_left: TurnCount,
) {
  var tiles = row(List.filled(ground.size + 1, 1))
  for i, (cover, age) in ground { tiles[i + 1] = Tile { ..tiles[i + 1], cover, age } }
  var game = Game(tiles, List.filled(turns_left, 0))
  while game.sleep() {}

  for index, tile in tiles {
    sentence = describe(tiles, [0], index, turns_left).sentence
    if sentence.contains(" before ") { expect game.tiles[index].cover == tile.cover }
    if sentence.contains(" yet") { expect turns_left > 0 }
    if sentence.words().list().filter_map(word => word.to_int()).first() is some(turns)
        and sentence.contains(" turn") {
      plant = growth.next_plant(tile) else panic("nothing more can grow here")
      expect turns <= turns_left and game.tiles_after(turns)[index].age >= plant.min_age
    }
  }
}

test "the notes say when a parent is too far away, or about to be buried" {
  var tiles = row([1; 7])
  tiles[1].cover = :old_forest
  expect describe(tiles, [0], 6, 1).sentence
    == "Lichen can't get here yet. The nearest parent is 5 tiles away."
  expect describe(tiles, [0, 1], 2, 1).sentence == "Nothing is left on the island to seed lichen."
}

// A slow model of a timetable: a diary of what really happens on a tile, from turn to turn.
fn diary(islands: [List<Tile>], first_turn: Int, index: Int) -> Text {
  var text = ""
  for i in 1..islands.size {
    (before, after) = (islands[i - 1][index], islands[i][index])
    if after.cover.stage > before.cover.stage {
      text.add("{after.cover.label} in turn {first_turn + i - 1}. ")
    }
  }

  last = islands[islands.size - 1][index]
  needs = [("lichen", 1), ("ferns", 3), ("shrubs", 6), ("trees", 9)]
  (plant, age) = needs.get(last.cover.stage) else return text.trim()
  text
    + "No {plant}: "
    + (if last.age < age { "the rock is too young." } else { "no seed in time." })
}

test "every timetable comes true, whichever turn is shown" (island: u16, luck: u16) {
  var rng = random.new(luck)
  game = random_game(island, edit rng)
  ahead = outlook.of(game) else panic("the game is over")
  (done, ended) = (game.history.size, played_out(game, true))
  islands = List.filled_by(15 - done, i => ended.tiles_after(done + i))
  shown = done + 1 + rng.below(14 - done)
  for index, tile in ended.tiles_after(shown) {
    (note, usual) = (foretell(game.tiles, ahead, index, shown), describe(game.tiles, [], index, 1))
    if tile.elevation <= 0 or tile.is_vent() {
      expect note == usual
      continue
    }

    expect note.title == tile.cover.label and note.facts.starts_with("{tile.age} turn")
    story = diary(islands, done + 1, index)
    expect note.sentence == if story.is_empty() { "{usual.sentence.cut('.').0}." } else { story }
  }
}

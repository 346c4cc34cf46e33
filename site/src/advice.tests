import test_tabs
import ./player { lava_left, open_game, pick, words }
import ./rules/samples { east, row }

test "a vent that's walled in is told to sleep" {
  expect next_step(Game(row([3, 4, -1]), [9]))
    == "The vent is walled in by its own flows. Let it sleep."
}

test "the last of the old forest gets its own warning" {
  var tiles = row([3, 2, 1])
  tiles[1].cover = :old_forest
  tiles[2].cover = :old_forest
  var game = Game(tiles, [9])
  expect warning(game) is none
  expect game.lay(1) and warning(game) == "This buries 1 tile of old forest."
  expect game.lay(2) and warning(game) == "This buries the last of the old forest."
}

test "each refusal says why, and takes no lava" with test_tabs {
  set_time_limit(2m)
  tab = open_game()
  pick(tab, [(3, 0)])
  expect words(tab, ".advice") == "Lava has to get there from the vent. Follow the embers."
  pick(tab, east + [(4, -1), (4, -2)])
  expect words(tab, ".advice") == "Lava never runs uphill."
  pick(tab, [(5, 0), (6, 0)])
  expect words(tab, ".advice")
    == "There isn't enough lava left, and the last tile is the only way there."
  expect lava_left(tab) == "1 of 8"
  pick(tab, [(3, 1)])
  expect words(tab, ".advice") == "The lava can go no further. Let it harden."
  pick(tab, [(6, 0)])
  expect words(tab, ".advice") == "There isn't enough lava left for that tile."
  expect lava_left(tab) == "0 of 8"
}

test "a flow that runs out on land says so, and warns of the forest under it" with test_tabs {
  tab = open_game()
  pick(tab, [(1, 0), (0, 1), (-1, 1), (-1, 0), (0, -1), (1, -1), (2, 0), (1, 1)])
  expect words(tab, ".advice")
    == "This flow has stopped short of the sea. Undo, or sleep this turn."
      + " This buries 2 tiles of old forest."
  tab.click("Sleep")
  expect lava_left(tab) == "7 of 7"
}

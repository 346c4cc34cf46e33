// Lifting a molten tile, on the page.
import test_tabs
import ./player { lava_left, open_game, pick, point, words }
import ./rules/samples { east }

with test_tabs

test "picking lava lifts it and what it feeds, but dragging from it starts a branch" {
  tab = open_game()
  pick(tab, east + [(3, 0)])
  expect lava_left(tab) == "6 of 8"
  point(tab, 2, 0)
  tab.pointer_down()
  point(tab, 2, 1)
  point(tab, 2, 0)
  tab.pointer_up()
  expect lava_left(tab) == "5 of 8"
}

test "lifting a forest tile leaves the run to the sea that a way round feeds" {
  tab = open_game()
  pick(tab, [(0, 1), (-1, 2), (-1, 3), (-1, 4), (-1, 1)])
  expect lava_left(tab) == "3 of 8"
  expect words(tab, ".advice strong") == "This buries 1 tile of old forest."
  pick(tab, [(0, 1)])
  expect lava_left(tab) == "4 of 8" and words(tab, ".advice strong") == ""
  tab.click("Let it harden")
  expect words(tab, ".total, .prize-land .tally, .prize-old_forest .tally")
    == "166 | Land × 41 | Old forest × 12"
}

test "a lift takes tiles that only feed each other" {
  tab = open_game()
  pick(tab, east + [(4, -1), (3, 0)])
  expect lava_left(tab) == "6 of 8"
}

test "a lift takes a tile that only lower lava still touches" {
  tab = open_game()
  pick(tab, [(1, 0), (2, 0), (0, 1), (1, 1), (1, 0)])
  expect lava_left(tab) == "6 of 8"
}

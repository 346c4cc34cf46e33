// Playing a turn. The other moves are in lift.tests, move_last.tests and undo.tests, and the saved
// game is in saves.tests and two_tabs.tests.
import test_tabs { css }
import ./player { lava_left, open_game, pick, words }
import ./rules/samples { east }

with test_tabs

test "a flow is laid a tile at a time, and can harden only at the sea" {
  tab = open_game()
  expect lava_left(tab) == "8 of 8" and tab.is_disabled("Undo")
  pick(tab, east[..3])
  expect lava_left(tab) == "5 of 8" and tab.count(css(".gauge i.spent")) == 3
  expect words(tab, ".advice") == "Keep going, down to the sea."
  expect tab.is_disabled("Let it harden")
  pick(tab, [(4, 0), (5, 0)])
  expect lava_left(tab) == "2 of 8"
  tab.double_click("Let it harden")
  expect lava_left(tab) == "7 of 7"
}

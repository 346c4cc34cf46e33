// Playing a turn. The other moves are in lift.tests, move_last.tests and undo.tests, and the saved
// game is in saves.tests and two_tabs.tests.
import test_tabs { css }
import ./player { lava_left, open_game, pick, words }
import ./rules/samples { east }

with test_tabs

test "the first turn goes as README.md shows it" {
  tab = open_game()
  expect words(tab, ".island-number, .gauge, .heading, .prize-land .tally")
    == "Island 1 | 8 of 8 lava left | Heading for 140 | Land × 40"
  pick(tab, east[..1])
  expect lava_left(tab) == "7 of 8"
  pick(tab, east[1..])
  expect words(tab, ".advice") == "You've reached the sea. Spread further, or let it harden."
  expect words(tab, ".gauge, .heading") == "4 of 8 lava left | Heading for 142 (+2)"
  tab.click("Let it harden")
  expect words(tab, ".gauge, .timeline h2, .prize-land .tally")
    == "7 of 7 lava left | Turn 2 of 14 | Land × 41"
}

test "a flow is laid a tile at a time, and can harden only at the sea" {
  tab = open_game()
  expect lava_left(tab) == "8 of 8" and tab.is_disabled("Undo")
  pick(tab, east[..3])
  expect lava_left(tab) == "5 of 8" and tab.count(css(".gauge i.spent")) == 3
  expect words(tab, ".advice") == "Keep going, down to the sea."
  expect tab.is_disabled("Let it harden")
  pick(tab, [(4, 0), (5, 0)])
  expect lava_left(tab) == "2 of 8"
  tab.double_click("Let it harden")
  expect lava_left(tab) == "7 of 7"
}

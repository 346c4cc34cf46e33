// The figures here were worked out from island 1's map, apart from this program.
import test_tabs
import ./player { open_game, pick, words }

with test_tabs

test "the score, and the forecast of a flow that then comes true" {
  tab = open_game()
  expect words(tab, ".tally")
    == "Land × 40 | Old forest × 12 | Butterflies × 11 | Honeycreepers × 2"
  expect words(tab, ".total") == "174"

  pick(tab, [(1, 0), (1, 1), (2, 1)])
  expect words(tab, ".forecast") == ""
  pick(tab, [(3, 1), (3, 2)])
  expect words(tab, ".tally")
    == "Land × 40 +2 | Old forest × 12 −1 | Butterflies × 11 +1 | Honeycreepers × 2 −1"
  expect words(tab, ".forecast, .total") == "169 once it hardens | 174"

  tab.click("Let it harden")
  expect words(tab, ".points") == "84 | 55 | 24 | 6"
  expect words(tab, ".forecast, .total") == "169"
}

test "the timeline shows the turn, and the lava to come" {
  tab = open_game()
  expect words(tab, ".timeline h2, .timeline small") == "Turn 1 of 14 | 7 lava next turn"
  tab.click("Sleep")
  tab.click("Sleep")
  expect words(tab, ".timeline h2, .timeline small") == "Turn 3 of 14 | 13 lava next turn"
  expect words(tab, ".timeline .past") == "8 | 7"
  expect words(tab, ".timeline [aria-current=true]") == "10"
}

// Undo, on the page. keys.tests has Ctrl+Z when it's held.
import test_tabs { BrowserTab }
import ./player { lava_left, open_game, pick, point, pour, words }
import ./rules/samples { east }

with test_tabs

test "Undo goes back through a turn, and then through its tiles" {
  tab = open_game()
  pour(tab, east)
  tab.click("Undo")
  expect lava_left(tab) == "4 of 8" and tab.is_enabled("Let it harden")
  tab.click("Undo")
  expect lava_left(tab) == "5 of 8" and tab.is_disabled("Let it harden")
}

test "one Undo puts back all that a lift took" {
  tab = open_game()
  pour(tab, east)
  pick(tab, [(-1, 0), (-2, 0), (-3, 0), (-4, 0)])
  expect lava_left(tab) == "3 of 7"
  pick(tab, [(-1, 0)])
  expect lava_left(tab) == "7 of 7"
  tab.click("Undo")
  expect words(tab, ".timeline h2") == "Turn 2 of 14" and lava_left(tab) == "3 of 7"
  for q in -4..=-1 { expect is_molten(tab, q, 0) }
  tab.click("Undo")
  expect lava_left(tab) == "4 of 7"
}

test "Undo goes back through a lift after the turn's end and a reload" {
  tab = open_game()
  pour(tab, [(0, 1), (-1, 2), (-1, 3), (-1, 4), (-1, 1), (0, 1)])
  tab.reload()
  tab.click("Undo")
  expect words(tab, ".timeline h2") == "Turn 1 of 14" and lava_left(tab) == "4 of 8"
  tab.click("Undo")
  expect lava_left(tab) == "3 of 8" and is_molten(tab, 0, 1)
  expect words(tab, ".advice strong") == "This buries 1 tile of old forest."
  tab.click("Undo")
  expect lava_left(tab) == "4 of 8" and not is_molten(tab, -1, 1)
}

fn is_molten(tab: BrowserTab, q: Int, r: Int) -> Bool {
  point(tab, q, r)
  words(tab, ".notes h2") == "Lava"
}

import test_tabs { BrowserTab }
import ./player { east, open_after, open_game, pick, point, pour, sleeps, words }

with test_tabs

fn notes_on(tab: BrowserTab, q: Int, r: Int) -> Text {
  point(tab, q, r)
  words(tab, ".notes h2, .notes small, .notes p")
}

test "the notes follow a tile from sea to lava to lichen" {
  tab = open_game()
  expect notes_on(tab, 6, 0) == "Deep water | Depth 3 | It takes 3 lava to make land here."
  expect notes_on(tab, 5, 0) == "Open water | Depth 2 | It takes 2 lava to make land here."
  expect notes_on(tab, 4, 0) == "Shallows | Depth 1 | It takes 1 lava to make land here."
  pick(tab, east)
  expect notes_on(tab, 4, 0) == "Lava | Height 0 | It will harden into bare rock, one step higher."
  tab.click("Let it harden")
  expect notes_on(tab, 4, 0) == "Bare rock | Height 1 · 0 turns old | Lichen will arrive in 1 turn."
  tab.click("Sleep")
  expect notes_on(tab, 4, 0)
    == "Lichen | Height 1 · 1 turn old | The rock will be ready for ferns in 2 turns."
}

test "the notes name a tile's wildlife, and the guide gives each plant's needs" {
  tab = open_game()
  expect notes_on(tab, -1, 1)
    == "Shrubs | Height 4 · 6 turns old"
      + " | The rock will be ready for trees in 3 turns. Honeycreepers live here."
  expect words(tab, ".plants b, .plants li small")
    == "Lichen | age 1+ | range 4 | Ferns | age 3+ | range 3"
      + " | Shrubs | age 6+ | range 2 | Trees | age 9+ | range 1"
}

test "the notes promise no plant once the game is over" {
  tab = open_after(sleeps(13))
  pour(tab, east)
  expect notes_on(tab, 4, 0)
    == "Bare rock | Height 1 · 0 turns old | The game ended before lichen could arrive."
}

test "the notes count on no more turns than are left, also when looking back" {
  tab = open_after(sleeps(11))
  pour(tab, east)
  in_time = "Bare rock | Height 1 · 0 turns old | Lichen will arrive in 1 turn."
  too_late = "Lichen | Height 1 · 1 turn old | The game will end before ferns can arrive."
  expect notes_on(tab, 4, 0) == in_time
  tab.click("Sleep")
  expect notes_on(tab, 4, 0) == too_late
  tab.click("Sleep")
  for (turn, note) in [(12, in_time), (13, too_late)] {
    tab.type("Look back", "{turn}")
    expect notes_on(tab, 4, 0) == note
  }
}

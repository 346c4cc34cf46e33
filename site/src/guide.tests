import test_tabs
import ./player {
  drag, look_ahead, notes_on, open_after, open_future, open_game, pick, point, pour, top_of, words,
}
import ./rules/samples { east, full_flow, lays, sleeps, through_forest }

with test_tabs

test "the notes follow a tile from sea to lava to lichen" {
  tab = open_game()
  expect notes_on(tab, 6, 0) == "Deep water | Depth 3 | It takes 3 lava to make land here."
  expect notes_on(tab, 5, 0) == "Open water | Depth 2 | It takes 2 lava to make land here."
  expect notes_on(tab, 4, 0) == "Shallows | Depth 1 | It takes 1 lava to make land here."
  pick(tab, east)
  expect notes_on(tab, 4, 0) == "Lava | Height 0 | It will harden into bare rock, one step higher."
  tab.click("Let it harden")
  expect notes_on(tab, 4, 0) == "Bare rock | Height 1 · 0 turns old | Lichen will arrive in 1 turn."
  tab.click("Sleep")
  expect notes_on(tab, 4, 0)
    == "Lichen | Height 1 · 1 turn old | The rock will be ready for ferns in 2 turns."
}

test "the notes name a tile's wildlife, and the guide gives each plant's needs" {
  tab = open_game()
  expect notes_on(tab, -1, 1)
    == "Shrubs | Height 4 · 6 turns old"
      + " | The rock will be ready for trees in 3 turns. Honeycreepers live here."
  expect words(tab, ".plants b, .plants li small")
    == "Lichen | age 1+ | range 4 | Ferns | age 3+ | range 3"
      + " | Shrubs | age 6+ | range 2 | Trees | age 9+ | range 1"
}

test "the notes promise no plant once the game is over" {
  tab = open_after(sleeps(13))
  pour(tab, east)
  expect notes_on(tab, 4, 0)
    == "Bare rock | Height 1 · 0 turns old | The game ended before lichen could arrive."
}

test "the notes count on no more turns than are left, also when looking back" {
  tab = open_after(sleeps(11))
  pour(tab, east)
  in_time = "Bare rock | Height 1 · 0 turns old | Lichen will arrive in 1 turn."
  too_late = "Lichen | Height 1 · 1 turn old | The game will end before ferns can arrive."
  expect notes_on(tab, 4, 0) == in_time
  tab.click("Sleep")
  expect notes_on(tab, 4, 0) == too_late
  tab.click("Sleep")
  for (turn, note) in [(12, in_time), (13, too_late)] {
    tab.type("Look back", "{turn}")
    expect notes_on(tab, 4, 0) == note
  }
}

test "in Future, the notes give a tile as it will be, and a timetable that the slider leaves alone" {
  set_time_limit(2m)
  tab = open_future([])
  timetable = "Lichen in turn 1. Ferns in turn 3. Shrubs in turn 6. Trees in turn 9."
  expect notes_on(tab, 2, 0) == "Trees | 14 turns old | {timetable}"
  expect notes_on(tab, 3, -1) == "Trees | 17 turns old | Shrubs in turn 3. Trees in turn 8."
  look_ahead(tab, 3)
  expect notes_on(tab, 2, 0) == "Ferns | 3 turns old | {timetable}"

  // Until the flow can harden, the outlook is that of sleeping.
  pick(tab, east[..3])
  expect notes_on(tab, 2, 0) == "Ferns | 3 turns old | {timetable}"
  pick(tab, [(4, 0)])
  expect notes_on(tab, 4, 0)
    == "Lichen | 2 turns old | Lichen in turn 2. Ferns in turn 4. Shrubs in turn 7. Trees in turn 11."
}

test "buried forest gets a timetable, and sea, the vent and spared forest keep their sentence" {
  set_time_limit(2m)
  tab = open_future(lays(through_forest))
  expect notes_on(tab, 1, 1)
    == "Trees | 13 turns old | Lichen in turn 2. Ferns in turn 4. Shrubs in turn 7. Trees in turn 10."
  expect notes_on(tab, -2, 1)
    == "Old forest | 114 turns old | It seeds every plant, and can never be replaced."
  expect notes_on(tab, 5, 0) == "Open water | Depth 2 | It takes 2 lava to make land here."
  expect notes_on(tab, 0, 0) == "The vent | Height 7 | Every flow starts here."
}

test "a timetable ends with the first plant that never arrives" {
  set_time_limit(2m)
  tab = open_future(sleeps(3) + lays(east + [(5, 0), (6, 0)]))
  expect notes_on(tab, 4, 0).ends_with(" Trees in turn 14.")
  expect notes_on(tab, 6, 0)
    == "Shrubs | 10 turns old"
      + " | Lichen in turn 5. Ferns in turn 8. Shrubs in turn 11. No trees: no seed in time."
}

test "the heading and a timetable follow another tab's flow" {
  set_time_limit(2m)
  (first, second) = (open_future(sleeps(9)), open_game())
  expect notes_on(first, 2, 0)
    == "Trees | 14 turns old | They're fully grown, and seed every plant."
  pick(second, east)
  expect words(first, ".heading") == "Heading for 142 (+2)"
  expect notes_on(first, 2, 0)
    == "Ferns | 4 turns old | Lichen in turn 11. Ferns in turn 13. No shrubs: the rock is too young."
}

test "the notes go when the mouse leaves the canvas" {
  tab = open_after(lays(full_flow))
  point(tab, 2, 0)
  expect words(tab, ".notes h2") == "Lava"
  tab.hover("Sleep")
  expect words(tab, ".notes h2") == "Field notes"
}

test "the notes stay when a finger is lifted" {
  tab = open_game()
  drag(tab, :finger, [top_of(tab, 3, 0)])
  expect words(tab, ".notes h2, .notes small") == "Bare rock | Height 1 · 0 turns old"
}

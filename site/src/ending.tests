import test_tabs { wait }
import ./player {
  color_of, lava_left, open_after, open_finished, pick, point, pour, store_save, words,
}
import ./rules/samples { east, long_game, sleeps }

with test_tabs

test "the last turn brings a verdict, and no more lava can be laid" {
  tab = open_finished()
  expect words(tab, ".ending h2, .ending p")
    == "Lonely cinder: 142 points"
      + " | You made 1 tile of new land, and spared 12 of the 12 tiles of old forest."
  pick(tab, [(1, 0)])
  tab.click("Undo")
  expect words(tab, ".timeline h2") == "Turn 14 of 14" and lava_left(tab) == "13 of 13"
}

test "the best score is that of a finished game, and a worse ending doesn't replace it" {
  tab = open_finished()
  expect words(tab, ".goal small") == "Best 142"
  tab.click("Undo")
  pour(tab, [(0, 1), (0, 2), (1, 2), (2, 2)])
  tab.reload()
  expect words(tab, ".ending h2, .best") == "Lonely cinder: 129 points | Best 142"
  expect words(tab, ".ending p")
    == "You made 2 tiles of new land, and spared 9 of the 12 tiles of old forest."
}

test "a finished game has no rank to aim for, until Undo" {
  tab = open_after(sleeps(13))
  tab.click("Sleep")
  expect words(tab, ".ending h2, .goal small") == "Lonely cinder: 140 points | Best 140"
  expect not tab.screen().contains("Finish on")
  tab.click("Undo")
  expect words(tab, ".goal small") == "Finish on 250 for “Lichen shore” | Best 140"
}

test "however far you look back, nothing speaks of play to come, and the best score stays" {
  set_time_limit(2m)
  tab = open_after([])
  tab.store(:local, "best-score", "300")
  to_come = ["Finish on", "next turn", "once it hardens", "lava left", "Heading for"]
  pick(tab, east)
  expect to_come.all(phrase => tab.screen().contains(phrase))
  store_save(tab, long_game)
  for turn in 0..=14 {
    tab.type("Look back", "{turn}")
    screen = tab.screen()
    expect to_come.filter(phrase => screen.contains(phrase)) == [] and screen.contains("Best 300")
  }
}

test "looking back shows the island and its score as they were, until the game goes on" {
  tab = open_finished()
  tab.type("Look back", "3")
  expect words(tab, ".timeline h2, .total") == "After 3 turns | 178"
  point(tab, 4, 0)
  expect words(tab, ".notes h2, .notes small") == "Lichen | Height 1 · 2 turns old"
  tab.type("Look back", "0")
  expect color_of(tab, 4, 0).b > 150 and words(tab, ".ending h2") == "Lonely cinder: 142 points"
  tab.click("Undo")
  tab.click("Sleep")
  expect words(tab, ".timeline h2, .total") == "After 14 turns | 142"
}

test "watching steps through the turns, and the slider stops it" {
  tab = open_finished()
  tab.set_frame_rate(1)
  tab.click("Watch it grow")
  wait(5s)
  expect words(tab, ".timeline h2, .total") == "After 2 turns | 170"
  tab.type("Look back", "5")
  wait(5s)
  expect words(tab, ".timeline h2, .total") == "After 5 turns | 152"
}

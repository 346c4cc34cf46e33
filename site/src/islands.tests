// The dialog for choosing an island.
import test_tabs
import ./player { open_game, pick, pour, words }
import ./rules/samples { east }

with test_tabs

test "a new island warns first, needs a number, and starts afresh" {
  set_time_limit(2m)
  tab = open_game()
  pour(tab, east)
  tab.click("New island")
  expect tab.is_visible("Your game on island 1 will be lost.")
  tab.click("Cancel")
  expect words(tab, ".timeline h2") == "Turn 2 of 14"

  tab.click("New island")
  for mistake in ["", "0", "100000", "Maui"] {
    tab.type("Island number", mistake)
    expect tab.is_disabled("Begin")
  }

  tab.type("Island number", "42")
  tab.click("Begin")
  expect words(tab, ".island-number, .timeline h2") == "Island 42 | Turn 1 of 14"
  tab.click("Sleep")
  tab.click("New island")
  tab.click("Restart island 42")
  expect words(tab, ".island-number, .timeline h2") == "Island 42 | Turn 1 of 14"
  expect tab.is_disabled("Undo")
}

test "Enter, pressed twice on New island, doesn't lose the game" {
  tab = open_game()
  pour(tab, east)
  tab.press_in("New island", "enter")
  tab.press("enter")
  expect words(tab, ".island-number, .timeline h2") == "Island 1 | Turn 2 of 14"
}

test "the keys can still begin an island, at once if there's no game to lose" {
  tab = open_game()
  tab.press_in("New island", "enter")
  expect tab.is_focused("Island number")
  tab.type("Island number", "42")
  tab.press("enter")
  tab.press("s")
  expect words(tab, ".island-number, .timeline h2") == "Island 42 | Turn 2 of 14"

  tab.press_in("New island", "enter")
  tab.type("Island number", "43")
  tab.press("enter")
  expect words(tab, ".island-number, .timeline h2") == "Island 43 | Turn 1 of 14"
}

test "the last island can be chosen, and that keeps the best score but not the last refusal" {
  tab = open_game()
  tab.store(:local, "best-score", "300")
  pick(tab, [(3, 0)])
  expect words(tab, ".advice") == "Lava has to get there from the vent. Follow the embers."
  tab.click("New island")
  tab.type("Island number", "99999")
  tab.click("Begin")
  expect words(tab, ".island-number, .best") == "Island 99999 | Best 300"
  expect words(tab, ".advice") == "Drag from the volcano to the sea, or pick the embers one by one."
}

import test_tabs { BrowserTab, css }
import ./player {
  chosen_view, lava_left, open_after, open_game, open_small, pick, save_of, saved_game, store_moves,
  store_save, words,
}
import ./rules/journal { Move }
import ./rules/samples { index_of, ridge_moves, sleeps }

with test_tabs

fn press_all(tab: BrowserTab, keys: Str) {
  for key in keys.split(' ') { tab.press(key) }
}

// Holds a key, after any that come before it, as in "ctrl z".
fn hold(tab: BrowserTab, keys: Str, repeats: Int) {
  held = keys.split(' ').list()
  for key in held { tab.key_down(key) }
  for _ in 0..repeats { tab.key_repeat(held[held.size - 1]) }
  for key in held.reversed() { tab.key_up(key) }
}

test "a flow can be laid, lifted, hardened and undone by keyboard" {
  tab = open_game()
  tab.focus(css("#island"))
  press_all(tab, "right enter right space right enter right enter")
  expect lava_left(tab) == "4 of 8"
  press_all(tab, "enter h")
  expect lava_left(tab) == "5 of 8"
  press_all(tab, "enter h")
  expect lava_left(tab) == "7 of 7"
  tab.press("ctrl+z")
  expect lava_left(tab) == "4 of 8"
}

test "the cursor keeps to its column, and stops at the edge of the map" {
  tab = open_game()
  tab.focus(css("#island"))
  press_all(tab, "up up")
  expect words(tab, ".notes h2, .notes small") == "Old forest | Height 4 · 100 turns old"
  press_all(tab, "up up up up up up up down down down down down down down")
  expect words(tab, ".notes h2") == "The vent"
}

test "holding S sleeps once" {
  tab = open_game()
  tab.key_down("s")
  tab.key_repeat("s")
  tab.key_up("s")
  expect words(tab, ".timeline h2") == "Turn 2 of 14"
}

test "holding Enter lays a tile, and doesn't lift it again" {
  tab = open_game()
  tab.focus(css("#island"))
  tab.press("left")
  tab.key_down("enter")
  tab.key_repeat("enter")
  tab.key_up("enter")
  expect lava_left(tab) == "7 of 8"
}

test "holding Ctrl+Z stops at the start of a turn" {
  set_time_limit(2m)
  tab = open_after(ridge_moves())
  pick(tab, [(1, 0), (2, 0)])
  hold(tab, "ctrl z", 30)
  expect words(tab, ".timeline h2") == "Turn 4 of 14" and lava_left(tab) == "13 of 13"
  hold(tab, "ctrl z", 30)
  expect words(tab, ".timeline h2") == "Turn 3 of 14" and lava_left(tab) == "10 of 10"
}

test "each number key shows its own view" {
  tab = open_game()
  for (key, view) in [("4", "Future"), ("3", "Ages"), ("2", "Heights"), ("1", "Island")] {
    tab.press(key)
    expect chosen_view(tab) == view
  }
}

test "the game's keys do nothing while the help is open" {
  tab = open_game()
  press_all(tab, "? s 2")
  expect tab.is_visible("Pour to the sea")
  tab.click("Back to the island")
  expect words(tab, ".lenses [aria-pressed=true], .timeline h2") == "Island | Turn 1 of 14"
  tab.press("2")
  expect chosen_view(tab) == "Heights"
}

test "Enter does nothing while no cursor shows" {
  tab = open_game()
  pick(tab, [(1, 0)])
  tab.hover("Sleep")
  tab.press_in(css("#island"), "enter")
  expect lava_left(tab) == "7 of 8"
}

test "wherever the focus is, two presses cost no more than two Undos" {
  set_time_limit(3m)
  turns = each(7, 14)
  tab = open_after(sleeps(turns))
  tab.set_frame_rate(1)
  game = save_of(tab) else panic("nothing was saved")
  all_but_two = game[..game.size - `,"sleep","sleep"]}`.size]

  // That's enough to go round every control.
  for tabs in 1..=17 {
    tab.reload()
    for _ in 0..tabs { tab.press("tab") }
    press_all(tab, "enter enter")
    expect (save_of(tab) else "").starts_with(all_but_two)
    store_save(tab, game)
  }
}

test "wherever the focus is, a key that's held takes back no more turns than one press" {
  set_time_limit(3m)
  keys = each("ctrl z", "enter", "shift enter", "space")
  tab = open_small([])
  tab.set_frame_rate(1)
  lifted = ridge_moves() + [Move.lay(index_of(1, 0)), Move.lift(index_of(1, 0))]
  for (moves, turns_kept) in [(lifted, 3), (sleeps(3), 2), (sleeps(14), 13)] {
    for control in ["Undo", "Heights", css("#island")] {
      store_moves(tab, moves)
      tab.focus(control)
      hold(tab, keys, 4)
      expect saved_game(tab).history.size >= turns_kept
    }
  }
}

// The dialog that explains the game.
import test_tabs
import ./player { open_after, open_game, words }

with test_tabs

test "the help explains the outlook, and lists its key" {
  tab = open_game()
  tab.press("?")
  expect words(tab, ".ahead")
    .contains("The outlook is how the game would go if your flow hardened now")
  tab.click("Keys")
  expect tab.is_visible("Show the future")
}

test "the help tells of hollow embers" {
  tab = open_after([])
  tab.press("?")
  expect words(tab, ".lessons").contains("pick hollow embers to move your last tile there.")
}

// Two tabs on one saved game. changes.tests has what another tab's move ends in this one.
import json
import test_tabs
import ./player { lava_left, open_game, pick, save_of, store_moves, store_save, words }
import ./rules/journal { Journal, Move }
import ./rules/samples { east, index_of, lays, long_game, sleeps }

with test_tabs

test "two tabs play one game" {
  set_time_limit(2m)
  (first, second) = (open_game(), open_game())
  pick(first, east[..2])
  pick(second, east[2..])
  first.click("Let it harden")
  expect words(second, ".prize-land .tally") == "Land × 41"
}

test "a move that crosses another tab's is added to it" {
  tab = open_game()
  store_moves(tab, sleeps(1), is_heard: false)
  pick(tab, [(1, 0)])
  expect lava_left(tab) == "6 of 7"
}

test "a lift, a turn's end and an Undo that cross another tab's move all start from that move" {
  tab = open_game()
  pick(tab, [(1, 0)])
  other = lays([(1, 0), (-1, 0)])
  store_moves(tab, other, is_heard: false)
  (deed, moves) = each(
    ("lift", other + [Move.lift(index_of(1, 0))]),
    ("Sleep", other + [Move.sleep]),
    ("Undo", lays([(1, 0)])),
  )
  if deed == "lift" { pick(tab, [(1, 0)]) } else { tab.click(deed) }
  expect save_of(tab) == json.encode(Journal { island: 1, moves })
}

test "an ending doesn't replace a better score that another tab has just saved" {
  tab = open_game()
  store_save(tab, long_game)
  tab.click("Undo")
  (other, best) = each(("299", "Best 300"), ("301", "Best 301"))
  tab.store(:local, "best-score", other, is_heard: false)
  tab.click("Let it harden")
  tab.reload()
  expect words(tab, ".best") == best
}

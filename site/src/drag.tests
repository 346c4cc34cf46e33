// What a drag lays, by mouse and by finger.
import test_tabs
import ./player {
  Hand, crater_of, drag, east, laid, lava_left, open_after, open_game, pick, ridge_moves, top_of,
  words,
}

with test_tabs

const out_of_touch = "Lava has to get there from the vent. Follow the embers."
const uphill = "Lava never runs uphill."

test "a drag from the crater reaches the sea past a middle that it missed, a move for each tile" {
  (tab, hand) = (open_game(), each(Hand.mouse, Hand.finger))
  drag(tab, hand, [crater_of(tab), top_of(tab, 4, 0)])
  flow = laid(tab)
  expect flow.size == 5 and flow[2..] == [(2, 0), (3, 0), (4, 0)]
  expect lava_left(tab) == "3 of 8" and tab.is_enabled("Let it harden")
  tab.click("Undo")
  expect laid(tab) == flow[..4]
}

test "a drag down the edges of a row of tiles lays them" {
  (tab, hand) = (open_game(), each(Hand.mouse, Hand.finger))
  drag(tab, hand, [crater_of(tab), top_of(tab, -3, 5)])
  expect laid(tab) == [(-1, 1), (-1, 2), (-2, 3), (-2, 4), (-3, 5)] and lava_left(tab) == "3 of 8"
}

test "a drag with no way but through a forest, or uphill, lays nothing and says why" {
  (tab, hand) = (open_game(), each(Hand.mouse, Hand.finger))
  drag(tab, hand, [crater_of(tab), top_of(tab, -2, 5)])
  expect laid(tab) == [] and words(tab, ".advice") == out_of_touch
  pick(tab, east + [(4, -1)])
  drag(tab, hand, [top_of(tab, 4, -1), top_of(tab, 4, -2)])
  expect lava_left(tab) == "3 of 8" and words(tab, ".advice") == uphill
}

test "on a chart, the ember of a forest behind a ridge needs a press of its own" {
  (tab, hand) = (open_after(ridge_moves()), each(Hand.mouse, Hand.finger))
  tab.click("Heights")
  drag(tab, hand, [top_of(tab, 0, -1), top_of(tab, -1, -1)])
  expect laid(tab) == [(0, -1), (-1, -1)] and lava_left(tab) == "11 of 13"
  drag(tab, hand, [top_of(tab, 0, -2, down: 0.22)])
  expect laid(tab) == [(0, -1), (-1, -1), (0, -2)] and lava_left(tab) == "10 of 13"
}

// What a drag lays, by mouse and by finger.
import test_tabs
import ./player { Hand, click_at, drag, laid, lava_left, open_after, ridge_moves, top_of }

with test_tabs

test "on a chart, the ember of a forest behind a ridge needs a press of its own" {
  (tab, hand) = (open_after(ridge_moves()), each(Hand.mouse, Hand.finger))
  tab.click("Heights")
  drag(tab, hand, [top_of(tab, 0, -1), top_of(tab, -1, -1)])
  expect laid(tab) == [(0, -1), (-1, -1)] and lava_left(tab) == "11 of 13"
  drag(tab, hand, [top_of(tab, 0, -2, down: 0.22)])
  expect laid(tab) == [(0, -1), (-1, -1), (0, -2)] and lava_left(tab) == "10 of 13"
}

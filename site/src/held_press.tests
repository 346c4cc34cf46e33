// What ends a press or a drag that's still held, and what leaves it going.
import ./player {
  Hand, drag, east, full_flow, laid, lava_left, lays, let_go, open_after, pick, press_at, slide_to,
  top_of, words,
}
import test_tabs

with test_tabs

test "a drag that's held through H, S or Ctrl+Z lays nothing more, and a fresh click does" {
  set_time_limit(2m)
  (key, turn, flow, left) = each(
    ("h", 2, east[..0], "7 of 7"),
    ("s", 2, east[..0], "7 of 7"),
    ("ctrl+z", 1, east[..3], "5 of 8"),
  )
  tab = open_after([])
  end = top_of(tab, 4, 0)
  press_at(tab, :mouse, top_of(tab, 0, 0))
  slide_to(tab, :mouse, end)
  tab.press(key)
  slide_to(tab, :mouse, end.moved(1.0, 0.0))
  slide_to(tab, :mouse, top_of(tab, 1, 0))
  let_go(tab, :mouse)
  expect words(tab, ".timeline h2") == "Turn {turn} of 14"
  expect laid(tab) == flow and lava_left(tab) == left
  next = east[flow.size]
  drag(tab, :mouse, [top_of(tab, next.0, next.1)])
  expect laid(tab) == flow + [next]
}

test "a still press on lava that's held through H doesn't lay that tile in the next turn" {
  tab = open_after(lays(full_flow))
  press_at(tab, :mouse, top_of(tab, 1, 0))
  tab.press("h")
  let_go(tab, :mouse)
  expect words(tab, ".total") == "180" and lava_left(tab) == "7 of 7"
}

test "a finger's waiting first tile isn't laid after S" {
  tab = open_after([])
  press_at(tab, :finger, top_of(tab, 1, 0))
  tab.press("s")
  let_go(tab, :finger)
  expect lava_left(tab) == "7 of 7"
  expect tab.stored(:local, "journal") == `{"island":1,"moves":["sleep"]}`
}

test "a drag goes on after an H that can't harden, and a change of view" {
  (tab, hand) = (open_after([]), each(Hand.mouse, Hand.finger))
  press_at(tab, hand, top_of(tab, 0, 0))
  slide_to(tab, hand, top_of(tab, 2, 0))
  tab.press("h")
  tab.press("2")
  slide_to(tab, hand, top_of(tab, 4, 0))
  let_go(tab, hand)
  expect laid(tab) == east and lava_left(tab) == "4 of 8"
}

test "a press goes on after a Ctrl+Z with nothing to take back" {
  tab = open_after([])
  press_at(tab, :finger, top_of(tab, 1, 0))
  tab.press("ctrl+z")
  let_go(tab, :finger)
  expect laid(tab) == [(1, 0)]
}

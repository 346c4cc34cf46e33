// What ends a press or a drag that's still held, and what leaves it going: a change to the game, a
// scroll, a dialog, a pinch, or the browser itself.
import math { tau }
import random
import test_tabs { BrowserTab, css, role }
import ./player {
  Hand, drag, laid, lava_left, let_go, open_after, open_game, open_small, pick, point, press_at,
  save_of, slide_to, store_moves, top_of, words,
}
import ./rules/journal { Move }
import ./rules/samples { east, full_flow, lays, ridge_moves, sleeps }

with test_tabs

// Changes to the game, and keys that change nothing.

test "a drag that's held through H, S or Ctrl+Z lays nothing more, and a fresh click does" {
  set_time_limit(2m)
  (key, turn, flow, left) = each(
    ("h", 2, east[..0], "7 of 7"),
    ("s", 2, east[..0], "7 of 7"),
    ("ctrl+z", 1, east[..3], "5 of 8"),
  )
  tab = open_after([])
  end = top_of(tab, 4, 0)
  press_at(tab, :mouse, top_of(tab, 0, 0))
  slide_to(tab, :mouse, end)
  tab.press(key)
  slide_to(tab, :mouse, end.moved(1.0, 0.0))
  slide_to(tab, :mouse, top_of(tab, 1, 0))
  let_go(tab, :mouse)
  expect words(tab, ".timeline h2") == "Turn {turn} of 14"
  expect laid(tab) == flow and lava_left(tab) == left
  next = east[flow.size]
  drag(tab, :mouse, [top_of(tab, next.0, next.1)])
  expect laid(tab) == flow + [next]
}

test "a still press on lava that's held through H doesn't lay that tile in the next turn" {
  tab = open_after(lays(full_flow))
  press_at(tab, :mouse, top_of(tab, 1, 0))
  tab.press("h")
  let_go(tab, :mouse)
  expect words(tab, ".total") == "180" and lava_left(tab) == "7 of 7"
}

test "a finger's waiting first tile isn't laid after S" {
  tab = open_after([])
  press_at(tab, :finger, top_of(tab, 1, 0))
  tab.press("s")
  let_go(tab, :finger)
  expect lava_left(tab) == "7 of 7"
  expect save_of(tab) == `{"island":1,"moves":["sleep"]}`
}

test "a drag goes on after an H that can't harden, and a change of view" {
  (tab, hand) = (open_after([]), each(Hand.mouse, Hand.finger))
  press_at(tab, hand, top_of(tab, 0, 0))
  slide_to(tab, hand, top_of(tab, 2, 0))
  tab.press("h")
  tab.press("2")
  slide_to(tab, hand, top_of(tab, 4, 0))
  let_go(tab, hand)
  expect laid(tab) == east and lava_left(tab) == "4 of 8"
}

test "a press goes on after a Ctrl+Z with nothing to take back" {
  tab = open_after([])
  press_at(tab, :finger, top_of(tab, 1, 0))
  tab.press("ctrl+z")
  let_go(tab, :finger)
  expect laid(tab) == [(1, 0)]
}

type Interruption = keys(List<Text>) | button(Text) | other_tab(List<Move>)

fn interrupt(tab: BrowserTab, interruption: Interruption) {
  match interruption {
    :keys(keys) => for key in keys { tab.press(key) }
    :button(label) => tab.press_in(label, "enter")
    :other_tab(moves) => store_moves(tab, moves)
  }
}

test "once a turn ends or a move is undone, by any means, a press that's held changes nothing" {
  set_time_limit(3m)
  moves = lays(full_flow[..6])
  interruption = each(
    Interruption.keys(["h"]),
    Interruption.keys(["s"]),
    Interruption.keys(["ctrl+z"]),
    Interruption.keys(["s", "ctrl+z"]),
    Interruption.button("Let it harden"),
    Interruption.button("Sleep"),
    Interruption.button("Undo"),
    Interruption.other_tab(moves + [Move.harden]),
    Interruption.other_tab(moves[..5].list()),
  )
  tab = open_small([])

  // The presses are on the vent, on lava, on an ember and on hollow embers. Some end where they
  // began, and one is a drag already.
  presses: List<(List<(Int, Int)>, List<(Int, Int)>)> = [
    ([(0, 0)], [(-1, 0)]),
    ([(1, 0)], []),
    ([(-1, 0)], []),
    ([(5, -1)], []),
    ([(0, 0), (1, 0)], [(1, -1)]),
  ]
  for hand in Hand.all {
    for (before, after) in presses {
      store_moves(tab, moves)
      press_at(tab, hand, top_of(tab, before[0].0, before[0].1))
      for (q, r) in before[1..] { slide_to(tab, hand, top_of(tab, q, r)) }
      interrupt(tab, interruption)
      (save, advice) = (save_of(tab), words(tab, ".advice"))
      for (q, r) in after { slide_to(tab, hand, top_of(tab, q, r)) }
      let_go(tab, hand)
      expect save_of(tab) == save and words(tab, ".advice") == advice
    }
  }
}

test "a press that's held while a finished game resumes lays nothing" {
  (tab, hand) = (open_after(sleeps(14)), each(Hand.mouse, Hand.finger))
  press_at(tab, hand, top_of(tab, 0, 0))
  tab.press_in("Undo", "enter")
  slide_to(tab, hand, top_of(tab, 4, 0))
  let_go(tab, hand)
  expect laid(tab) == [] and lava_left(tab) == "13 of 13"
}

test "a finger that's held through S still makes the next one a pinch" {
  tab = open_after([])
  (vent, ember) = (top_of(tab, 0, 0), top_of(tab, 1, 0).moved(26.0, 0.0))
  press_at(tab, :finger, vent)
  tab.press("s")
  tab.finger_down(css("#island"), ember.x, ember.y, finger: 2)
  tab.finger_move(css("#island"), ember.x + 60.0, ember.y, finger: 2)
  tab.finger_up()
  tab.finger_up(finger: 2)
  expect lava_left(tab) == "7 of 7"
}

test "a press on an ember that's drawn on a ridge still picks it after a change of view" {
  tab = open_after(ridge_moves() + lays([(0, -1), (-1, -1)]))
  tab.click("Heights")
  press_at(tab, :finger, top_of(tab, 0, -2, down: 0.22))
  tab.press("1")
  let_go(tab, :finger)
  expect laid(tab) == [(0, -1), (-1, -1), (0, -2)]
}

test "a drag goes on after another tab lays a tile" {
  set_time_limit(2m)
  (tab, other) = (open_game(), open_game())
  press_at(tab, :mouse, top_of(tab, 0, 0))
  slide_to(tab, :mouse, top_of(tab, 2, 0))
  pick(other, [(-1, 0)])
  slide_to(tab, :mouse, top_of(tab, 4, 0))
  let_go(tab, :mouse)
  expect laid(tab) == [(1, 0), (2, 0), (-1, 0), (3, 0), (4, 0)] and lava_left(tab) == "3 of 8"
  expect words(tab, ".heading") == "Heading for 142 (+2)"
}

test "another tab's new game calls off a drag" {
  set_time_limit(2m)
  (tab, other) = (open_game(), open_game())
  press_at(tab, :mouse, top_of(tab, 0, 0))
  slide_to(tab, :mouse, top_of(tab, 2, 0))
  expect laid(tab) == east[..2]
  other.click("New island")
  other.type("Island number", "2")
  other.click("Begin")
  slide_to(tab, :mouse, top_of(tab, 4, 0))
  slide_to(tab, :mouse, top_of(tab, 1, 0))
  let_go(tab, :mouse)
  expect words(tab, ".island-number") == "Island 2" and lava_left(tab) == "8 of 8"
  expect save_of(tab) == `{"island":2,"moves":[]}`
}

test "a press on an ordinary ember moves nothing, though another tab uses up the lava under it" {
  set_time_limit(2m)
  tab = open_after(lays(full_flow[..6]))
  press_at(tab, :finger, top_of(tab, 2, 1))
  store_moves(tab, lays(full_flow))
  let_go(tab, :finger)
  expect laid(tab) == full_flow
    and words(tab, ".advice") == "There isn't enough lava left for that tile."
}

// Scrolling.

// The page is taller than this window.
fn open_short(moves: [Move]) -> BrowserTab {
  tab = open_after(moves)
  tab.resize(800, 600)
  tab
}

// Turns the wheel, and leaves the mouse where it is.
fn scroll(tab: BrowserTab, down: F64) {
  before = tab.bounding_box(css("#island")).y
  tab.scroll_by(css("#island"), 0.0, down)
  expect tab.bounding_box(css("#island")).y == before - down
}

test "a press on hollow embers moves nothing if the page scrolls another tile under it" {
  tab = open_short(lays(full_flow))
  save = save_of(tab)
  press_at(tab, :mouse, top_of(tab, 2, 1))
  scroll(tab, 100.0)
  let_go(tab, :mouse)
  expect save_of(tab) == save and laid(tab) == full_flow
  pick(tab, [(2, 1)])
  expect laid(tab) == full_flow[..6] + [(2, 1)]
}

test "a press on lava lifts nothing if the page scrolls another tile under it" {
  tab = open_short(lays(east))
  press_at(tab, :mouse, top_of(tab, 2, 0))
  scroll(tab, 100.0)
  let_go(tab, :mouse)
  expect laid(tab) == east and lava_left(tab) == "4 of 8"
}

test "no press that a scroll takes off its tile changes anything, even if the mouse then slips" {
  set_time_limit(3m)
  (moves, down) = (lays(full_flow[..6]), each(40.0, 100.0, -60.0))
  tab = open_short(moves)
  if down < 0.0 { scroll(tab, -down) }

  // These are the vent, lava, an ember and hollow embers.
  for (q, r) in [(0, 0), (2, 0), (-1, 0), (5, -1)] {
    for slip in [0.0, 1.0] {
      store_moves(tab, moves)
      start = top_of(tab, q, r)
      press_at(tab, :mouse, start)
      (save, advice) = (save_of(tab), words(tab, ".advice"))
      scroll(tab, down)
      if slip > 0.0 { slide_to(tab, :mouse, start.moved(slip, down)) }
      let_go(tab, :mouse)
      expect save_of(tab) == save and words(tab, ".advice") == advice
      scroll(tab, -down)
    }
  }
}

test "a press that a scroll leaves on its tile still picks it" {
  tab = open_short(lays(east))
  press_at(tab, :mouse, top_of(tab, 2, 0))
  scroll(tab, 5.0)
  let_go(tab, :mouse)
  expect laid(tab) == [(1, 0)]
}

test "a drag that's under way goes on after a scroll" {
  tab = open_short([])
  press_at(tab, :mouse, top_of(tab, 0, 0))
  slide_to(tab, :mouse, top_of(tab, 2, 0))
  scroll(tab, 50.0)
  scroll(tab, -50.0)
  slide_to(tab, :mouse, top_of(tab, 4, 0))
  let_go(tab, :mouse)
  expect laid(tab) == east
}

// Dialogs.

test "opening the help ends a drag" {
  (tab, hand) = (open_game(), each(Hand.mouse, Hand.finger))
  press_at(tab, hand, top_of(tab, 1, 0))
  tab.press("?")
  slide_to(tab, hand, top_of(tab, 4, 0))
  let_go(tab, hand)
  expect laid(tab) == [(1, 0)] and tab.is_visible("Pour to the sea")
}

test "once any dialog has opened, a press changes nothing more, even after the dialog closes" {
  set_time_limit(3m)
  (tab, hand) = (open_small([]), each(Hand.mouse, Hand.finger))

  // The presses are on the vent, on lava and on an ember. Some never leave their tile.
  for button in ["How to play", "New island"] {
    for (from, to, closes_first) in [
      (0, 4, false), (1, 1, false), (1, 4, true), (2, 2, true), (2, 4, false),
    ] {
      store_moves(tab, lays([(1, 0)]))
      press_at(tab, hand, top_of(tab, from, 0))
      tab.press_in(button, "enter")
      expect tab.count(role(:dialog)) == 1
      game = save_of(tab)
      if closes_first { tab.press("escape") }
      slide_to(tab, hand, top_of(tab, to, 0))
      let_go(tab, hand)
      expect save_of(tab) == game
      if not closes_first { tab.press("escape") }
    }
  }
}

test "a press that's interrupted, by a dialog or a pinch, moves nothing" {
  set_time_limit(2m)
  tab = open_after(lays(full_flow))
  for hand in Hand.all {
    press_at(tab, hand, top_of(tab, 2, 1))
    tab.press("?")
    let_go(tab, hand)
    tab.press("escape")
    expect laid(tab) == full_flow
  }

  (left, right) = (top_of(tab, -1, 0), top_of(tab, 2, 1))
  tab.finger_down(css("#island"), left.x, left.y)
  tab.finger_down(css("#island"), right.x, right.y, finger: 2)
  tab.finger_move(css("#island"), left.x - 100.0, left.y)
  tab.finger_up()
  tab.finger_up(finger: 2)
  expect laid(tab) == full_flow
}

// Pinches.

test "a finger on the volcano doesn't steer or end another finger's press" {
  // The longer slide is a pinch, which zooms the page and calls off the press.
  (slide, left) = each((2.0, "6 of 8"), (20.0, "5 of 8"))
  tab = open_game()
  pick(tab, [(1, 0), (2, 0), (2, -1)])
  (vent, molten) = (top_of(tab, 0, 0), top_of(tab, 2, -1))
  tab.finger_down(css("#island"), vent.x, vent.y)
  tab.finger_down(css("#island"), molten.x, molten.y, finger: 2)
  tab.finger_move(css("#island"), vent.x, vent.y - slide)
  tab.finger_up()
  expect lava_left(tab) == "5 of 8"
  tab.finger_up(finger: 2)
  expect lava_left(tab) == left
}

test "a pinch that starts on two embers lays neither" {
  tab = open_game()
  (left, right) = (top_of(tab, -1, 0), top_of(tab, 1, 0))
  tab.finger_down(css("#island"), left.x, left.y)
  tab.finger_down(css("#island"), right.x, right.y, finger: 2)
  tab.finger_move(css("#island"), left.x - 100.0, left.y)
  tab.finger_move(css("#island"), right.x + 100.0, right.y, finger: 2)
  tab.finger_up()
  tab.finger_up(finger: 2)
  expect lava_left(tab) == "8 of 8"
}

test "no pinch changes the game, wherever it starts and whichever finger moves" {
  set_time_limit(2m)
  tab = open_small(lays([(1, 0), (2, 0), (-1, 0)]))
  game = save_of(tab)
  vent = top_of(tab, 0, 0)
  var rng = random.new(1)
  for _ in 0..20 {
    bearing = rng.float() * tau
    (right, down) = (bearing.cos(), bearing.sin())
    middle = vent.moved(60.0 * rng.float() - 30.0, 40.0 * rng.float() - 20.0)
    reach = 20.0 + 20.0 * rng.float()
    fingers = [(1, reach), (2, -reach)]
    for (finger, out) in fingers {
      tab.finger_down(css("#island"), middle.x + out * right, middle.y + out * down, finger: finger)
    }

    (mover, out) = fingers[rng.below(2)]
    goal = middle.moved(3.0 * out * right, 3.0 * out * down)
    tab.finger_move(css("#island"), goal.x, goal.y, finger: mover)
    for (finger, _) in fingers { tab.finger_up(finger: finger) }
    expect save_of(tab) == game
  }
}

// The browser takes the pointer away.

test "a finger lays lava, and a touch that's interrupted lifts nothing" {
  tab = open_game()
  (first, second) = (top_of(tab, 1, 0), top_of(tab, 2, 0))
  tab.finger_down(css("#island"), first.x, first.y)
  tab.finger_move(css("#island"), second.x, second.y)
  tab.finger_up()
  tab.finger_down(css("#island"), first.x, first.y)
  tab.cancel_touch()
  point(tab, 3, 0)
  expect lava_left(tab) == "6 of 8"
}

test "a drag ends when the page loses the pointer, though it hears no release" {
  tab = open_game()
  point(tab, 0, 0)
  tab.pointer_down()
  point(tab, 1, 0)

  // Chromium sends only this if the button was let go elsewhere, as over a context menu.
  tab.fire_event(css("#island"), "lostpointercapture")
  point(tab, 4, 0)
  expect lava_left(tab) == "7 of 8"
}

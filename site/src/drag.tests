// What a drag lays, by mouse and by finger. interruptions.tests has all that cuts one short.
import random
import test_tabs { BrowserTab, css }
import ./advice
import ./player {
  Hand, camera_of, crater_of, drag, laid, lava_left, let_go, open_after, open_game, open_small,
  pick, point, press_at, saved_game, slide_to, store_moves, top_of, words,
}
import ./referee
import ./rules/journal { Journal, Move }
import ./rules/samples { east, ridge_moves }

with test_tabs

const out_of_touch = "Lava has to get there from the vent. Follow the embers."
const uphill = "Lava never runs uphill."

test "one quick drag lays every tile that it crosses, and hovering lays none" {
  tab = open_game()
  point(tab, 0, 0)
  tab.pointer_down()
  point(tab, 4, 0)
  tab.pointer_up()
  expect lava_left(tab) == "4 of 8"
  point(tab, 5, 0)
  expect lava_left(tab) == "4 of 8"
}

test "a drag from the crater reaches the sea past a middle that it missed, a move for each tile" {
  (tab, hand) = (open_game(), each(Hand.mouse, Hand.finger))
  drag(tab, hand, [crater_of(tab), top_of(tab, 4, 0)])
  flow = laid(tab)
  expect flow.size == 5 and flow[2..] == [(2, 0), (3, 0), (4, 0)]
  expect lava_left(tab) == "3 of 8" and tab.is_enabled("Let it harden")
  tab.click("Undo")
  expect laid(tab) == flow[..4]
}

test "a drag down the edges of a row of tiles lays them" {
  (tab, hand) = (open_game(), each(Hand.mouse, Hand.finger))
  drag(tab, hand, [crater_of(tab), top_of(tab, -3, 5)])
  expect laid(tab) == [(-1, 1), (-1, 2), (-2, 3), (-2, 4), (-3, 5)] and lava_left(tab) == "3 of 8"
}

test "a drag with no way but through a forest, or uphill, lays nothing and says why" {
  set_time_limit(2m)
  (tab, hand) = (open_game(), each(Hand.mouse, Hand.finger))
  drag(tab, hand, [crater_of(tab), top_of(tab, -2, 5)])
  expect laid(tab) == [] and words(tab, ".advice") == out_of_touch
  pick(tab, east + [(4, -1)])
  drag(tab, hand, [top_of(tab, 4, -1), top_of(tab, 4, -2)])
  expect lava_left(tab) == "3 of 8" and words(tab, ".advice") == uphill
}

test "the advice is for the first tile that's refused after the last that's laid" {
  set_time_limit(2m)
  (tab, hand) = (open_game(), each(Hand.mouse, Hand.finger))
  pick(tab, east)

  // This goes over the shallows at (4, -1), up the cliff at (4, -2), and on inland.
  press_at(tab, hand, top_of(tab, 4, 0))
  slide_to(tab, hand, top_of(tab, 4, -3))
  expect laid(tab) == east + [(4, -1)] and words(tab, ".advice") == uphill
  slide_to(tab, hand, top_of(tab, 5, -3))
  expect laid(tab) == east + [(4, -1)] and words(tab, ".advice") == uphill
  slide_to(tab, hand, top_of(tab, 5, -2))
  expect laid(tab) == east + [(4, -1), (5, -2)] and words(tab, ".advice strong") == ""
  slide_to(tab, hand, top_of(tab, 7, -2))
  let_go(tab, hand)
  expect lava_left(tab) == "0 of 8"
  expect words(tab, ".advice") == "There isn't enough lava left for that tile."
}

test "a tile that an earlier drag crossed isn't laid by the next" {
  (tab, hand) = (open_game(), each(Hand.mouse, Hand.finger))
  drag(tab, hand, [top_of(tab, 0, 0), top_of(tab, 1, 0, down: 0.4)])
  drag(tab, hand, [top_of(tab, 3, 0), top_of(tab, 2, 0)])
  expect laid(tab) == [] and words(tab, ".advice") == out_of_touch
}

test "a drag that bends on its first tile doesn't cut the corner" {
  // A straight line from the crater to (2, 0) would pass near the middle of (1, -1).
  (tab, hand) = (open_game(), each(Hand.mouse, Hand.finger))
  drag(tab, hand, [crater_of(tab), top_of(tab, 0, 0, down: 0.2), top_of(tab, 2, 0)])
  expect laid(tab) == [(1, 0), (2, 0)]
}

test "a drag that starts on the crater lays nothing behind the volcano" {
  tab = open_game()
  tab.resize(1280, 800)
  tab.point_at(css("#island"), 461.0, 273.0)
  tab.pointer_down()
  for (q, r) in east { point(tab, q, r) }
  tab.pointer_up()
  expect lava_left(tab) == "4 of 8" and tab.is_visible("174 once it hardens")
}

test "a drag that only grazes a forest leaves it standing" {
  tab = open_game()
  point(tab, -1, 1)
  tab.pointer_down()
  point(tab, -2, 1, right: 0.4)
  tab.pointer_up()
  expect words(tab, ".notes h2") == "Old forest" and lava_left(tab) == "7 of 8"
}

test "a drag along a ridge leaves the forest behind it standing" {
  tab = open_after(ridge_moves())
  drag(tab, :mouse, [top_of(tab, 0, -1), top_of(tab, -1, -1)])
  expect words(tab, ".advice, .gauge") == "Keep going, down to the sea. | 11 of 13 lava left"
}

test "a drag that starts on the open ocean lays nothing" {
  tab = open_game()
  corner = Point(5.0, camera_of(tab).height - 5.0)
  drag(tab, :mouse, [corner, top_of(tab, 0, 0)] + east.map(((q, r)) => top_of(tab, q, r)))
  expect laid(tab) == [] and lava_left(tab) == "8 of 8"
  expect words(tab, ".advice") == "Drag from the volcano to the sea, or pick the embers one by one."
}

test "a drag can go off the canvas, and ends when it's let go there" {
  tab = open_game()
  shore = top_of(tab, 4, 0)
  on_panel = Point(camera_of(tab).width + 100.0, shore.y)
  drag(tab, :mouse, [top_of(tab, 0, 0), shore, on_panel])
  expect laid(tab) == east + [(5, 0)] and lava_left(tab) == "2 of 8"
  expect words(tab, ".advice") == "There isn't enough lava left for that tile."
  slide_to(tab, :mouse, top_of(tab, -1, 0))
  expect laid(tab) == east + [(5, 0)]
}

test "on a chart, the ember of a forest behind a ridge needs a press of its own" {
  (tab, hand) = (open_after(ridge_moves()), each(Hand.mouse, Hand.finger))
  tab.click("Heights")
  drag(tab, hand, [top_of(tab, 0, -1), top_of(tab, -1, -1)])
  expect laid(tab) == [(0, -1), (-1, -1)] and lava_left(tab) == "11 of 13"
  drag(tab, hand, [top_of(tab, 0, -2, down: 0.22)])
  expect laid(tab) == [(0, -1), (-1, -1), (0, -2)] and lava_left(tab) == "10 of 13"
}

// Starts again after these moves, and holds one drag through these points of the picture to the
// rule.
fn expect_rule_is_kept(tab: BrowserTab, hand: Hand, moves: [Move], path: [Point]) {
  store_moves(tab, [], island: 2)  // This ends any refusal.
  store_moves(tab, moves)
  (before, view) = (saved_game(tab), camera_of(tab))
  drag(tab, hand, path.map(point => view.to_pixels(point)))
  after = saved_game(tab)
  expect after.flow.starts_with(before.flow)
  reason = referee.judge(before, path, after.flow[before.flow.size..])
  line = if reason is some(obstacle) { advice.explain(obstacle) } else { advice.next_step(after) }
  expect words(tab, ".advice").starts_with(line)
}

test "a straight drag from the crater to any of the coast keeps the rule" {
  set_time_limit(3m)
  tab = open_small([])
  tiles = saved_game(tab).tiles
  crater = camera.crater(tiles[saved_game(tab).flow[0]])
  coast = tiles.filter(
    sea => sea.is_sea() and tiles.any(land => land.is_land() and land.place.touches(sea.place))
  )
  for tile in coast {
    expect_rule_is_kept(tab, :mouse, [], [crater, camera.top(tile)])
  }
}

test "a drag that wanders keeps the rule, on a new island and among ridges" {
  set_time_limit(3m)
  (tab, hand) = (open_small([]), each(Hand.mouse, Hand.finger))
  var rng = random.new(Int(hand))
  for round in 0..16 {
    moves = if round % 2 == 0 { [] } else { ridge_moves() }
    game = Journal { island: 1, moves }.replay()
    var path: List<Point> = [camera.crater(game.tiles[game.flow[0]])]
    for _ in 0..3 {
      next = path[path.size - 1].moved(7.0 * rng.float() - 3.5, 6.0 * rng.float() - 3.0)
      path.push(Point(next.x.clamp(-7.0, 7.0), next.y))  // A test's pointer can't leave the window.
    }

    expect_rule_is_kept(tab, hand, moves, path)
  }
}

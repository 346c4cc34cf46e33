// Moving the last tile, on the page. The figures are the owner's.
import test_tabs { BrowserTab, TestColor, css, wait }
import ./paint/camera { Point }
import ./player {
  Hand, camera_of, color_of, drag, is_ember, laid, lava_left, let_go, notes_on, open_after,
  open_game, pick, press_at, save_of, saved_game, slide_to, top_of, words,
}
import ./rules/samples { east, full_flow, lays, ridge_moves }

with test_tabs

const too_little = "There isn't enough lava left for that tile."

// The full flow, with its last tile here.
fn ending_on(q: Int, r: Int) -> List<(Int, Int)> { full_flow[..6] + [(q, r)] }

fn tap(tab: BrowserTab, hand: Hand, q: Int, r: Int) { drag(tab, hand, [top_of(tab, q, r)]) }

test "a click moves the last tile, and leaves the one that it was on as it was" {
  set_time_limit(2m)
  tab = open_after([])
  pick(tab, full_flow)
  expect words(tab, ".advice, .heading")
    == "The lava can go no further. Let it harden. | Heading for 148 (+8)"
  pick(tab, [(2, 1)])
  expect notes_on(tab, 2, 1).starts_with("Lava | Height 1 | ")
  expect notes_on(tab, 3, 1).starts_with("Shallows | Depth 1 | ")
  expect lava_left(tab) == "0 of 8" and words(tab, ".heading") == "Heading for 146 (+6)"
  pick(tab, [(5, -2)])
  expect laid(tab) == ending_on(5, -2) and words(tab, ".heading") == "Heading for 148 (+8)"
  tab.click("Let it harden")
  expect words(tab, ".total, .prize-land .tally") == "180 | Land × 44"
  expect notes_on(tab, 2, 1).contains("Height 1 ")
}

test "one Undo puts a moved tile back, after a reload or in another tab" {
  set_time_limit(2m)
  tab = open_after(lays(full_flow))
  other = if each(false, true) { open_game() } else { tab }
  tap(tab, :finger, 2, 1)
  tap(tab, :finger, 5, -2)
  tab.reload()
  for flow in [ending_on(2, 1), ending_on(3, 1), full_flow[..6].list()] {
    other.click("Undo")
    expect laid(tab) == flow
  }

  expect lava_left(tab) == "1 of 8"
}

test "a press that frees too little lava, or is out of touch, says so and changes nothing" {
  set_time_limit(2m)
  (tab, hand) = (open_after(lays(full_flow)), each(Hand.mouse, Hand.finger))
  save = save_of(tab)
  tap(tab, hand, 4, 1)
  expect words(tab, ".advice") == too_little
  tap(tab, hand, -3, 0)
  expect words(tab, ".advice") == "Lava has to get there from the vent. Follow the embers."
  drag(tab, hand, [top_of(tab, 4, -1), top_of(tab, 5, -2)])
  expect words(tab, ".advice") == too_little and save_of(tab) == save
}

test "a move can free lava, and a tile that there's enough for is then simply laid" {
  set_time_limit(2m)
  tab = open_after(lays(east + [(4, -1), (3, 1), (5, 0)]))
  pick(tab, [(5, -2)])
  expect notes_on(tab, 5, 0).starts_with("Open water | Depth 2 | ") and lava_left(tab) == "1 of 8"
  pick(tab, [(2, 1)])
  expect laid(tab) == east + [(4, -1), (3, 1), (5, -2), (2, 1)] and lava_left(tab) == "0 of 8"
}

test "once the last tile is lifted, the one before it moves" {
  set_time_limit(2m)
  tab = open_after(lays(full_flow))
  pick(tab, [(3, 1)])
  expect lava_left(tab) == "1 of 8"
  pick(tab, [(5, -1)])
  expect laid(tab) == east + [(5, 0), (5, -1)] and lava_left(tab) == "0 of 8"
}

test "Enter moves the last tile onto old forest in Future, and a click moves it off" {
  set_time_limit(2m)
  tab = open_after([])
  tab.press("4")
  pick(tab, full_flow)
  for key in ["left", "left", "left", "enter"] { tab.press_in(css("#island"), key) }
  expect words(tab, ".advice strong, .heading")
    == "This buries 1 tile of old forest. | Heading for 141 (+1)"
  pick(tab, [(3, 1)])
  expect words(tab, ".advice strong, .heading") == "Heading for 148 (+8)"
}

test "the last tile can move out of the sea" {
  set_time_limit(2m)
  tab = open_after(lays([(0, -1), (1, -1), (2, -1), (-1, 0)] + east))
  pick(tab, [(3, -1)])
  expect notes_on(tab, 4, 0).starts_with("Shallows | Depth 1 | ")
    and tab.is_disabled("Let it harden")
  expect words(tab, ".advice, .heading")
    == "This flow has stopped short of the sea. Undo, or sleep this turn. | Heading for 140"
}

test "a last tile that other lava depends on stays, and the advice says why" {
  set_time_limit(2m)

  // Once (3, 0) is lifted, only (2, 1) feeds (3, 1).
  tab = open_after(lays(east[..3] + [(3, 1), (3, -1), (4, -1), (-1, 0), (2, 1)]))
  pick(tab, [(3, 0)])
  save = save_of(tab)
  pick(tab, [(5, -1)])
  expect words(tab, ".advice") == "The last tile can't move there, since other lava depends on it."
  expect save_of(tab) == save
}

test "a press that leaves its tile moves nothing, even if it comes back" {
  set_time_limit(2m)
  (tab, hand) = (open_after(lays(full_flow)), each(Hand.mouse, Hand.finger))
  (start, other) = (top_of(tab, 2, 1), top_of(tab, 1, 1))
  for path in [[start, other, other], [start, other, start], [top_of(tab, 2, 0), start, start]] {
    drag(tab, hand, path)
    expect laid(tab) == full_flow and words(tab, ".advice") == too_little
  }

  // This one only shifts a little. It's neither made nor refused until it ends.
  tab.reload()
  press_at(tab, hand, start)
  slide_to(tab, hand, top_of(tab, 2, 1, down: 0.2))
  expect laid(tab) == full_flow and words(tab, ".advice strong") == ""
  let_go(tab, hand)
  expect laid(tab) == ending_on(2, 1)
}

fn color_near(tab: BrowserTab, pixel: Point, right: F64) -> TestColor {
  tab.color_at(css("#island"), pixel.x + right * camera_of(tab).scale(), pixel.y)
}

// How many hollow embers a tile has: rings of gold, with no gold or ember inside.
fn hollow_embers(tab: BrowserTab, q: Int, r: Int, down: F64 = 0.0) -> Int {
  wait(300ms)
  middle = top_of(tab, q, r, down: down)
  [-0.23, -0.115, 0.0, 0.115, 0.23].count(right => {
    is_gold(color_near(tab, middle, right - 0.09))
      and is_gold(color_near(tab, middle, right + 0.09))
      and not is_gold(color_near(tab, middle, right))
      and not is_ember(color_near(tab, middle, right))
  })
}

fn is_gold(color: TestColor) -> Bool { color.r > 230 and 175 < color.g < 205 and color.b < 120 }

// The molten tiles that have the pale dashes of the ring.
fn ringed_tiles(tab: BrowserTab) -> List<(Int, Int)> {
  wait(300ms)
  laid(tab).filter(((q, r)) => {
    color_near(tab, top_of(tab, q, r, down: 0.04), 0.367)
      == TestColor { r: 255, g: 246, b: 220, a: 255 }
  })
}

test "in every view, hollow embers show where the last tile can go, and that tile is marked" {
  set_time_limit(3m)
  tab = open_after(lays(full_flow))
  for (view, down) in [("Heights", 0.22), ("Ages", 0.22), ("Future", 0.0), ("Island", 0.0)] {
    tab.click(view)
    counts = [(2, 1), (5, -2), (4, 1), (3, 2)].map(((q, r)) => hollow_embers(tab, q, r, down))
    expect counts == [1, 1, 0, 0] and ringed_tiles(tab) == [(3, 1)]
    drag(tab, :mouse, [top_of(tab, 5, -2, down: down)])
    expect ringed_tiles(tab) == [(5, -2)] and hollow_embers(tab, 3, 1, down) == 1
    tab.click("Undo")
  }
}

test "hollow embers count the lava, can show beside ordinary ones, and take the mark with them" {
  set_time_limit(2m)
  tab = open_after(lays(full_flow))
  pick(tab, [(3, 1)])
  expect ringed_tiles(tab) == [(4, -1)] and hollow_embers(tab, 5, -1) == 2
  expect hollow_embers(tab, 2, 1) == 0 and is_ember(color_of(tab, 2, 1))
  pick(tab, [(5, 0)])
  expect ringed_tiles(tab) == [] and hollow_embers(tab, 5, -1) == 0
}

test "a press picks a hollow ember that's drawn on a ridge, and doesn't lift the ridge's lava" {
  set_time_limit(2m)
  west = [(0, -1), (-1, -1), (-2, -1), (-3, -1), (-4, -1), (-5, -1)]
  flow = west + east + [(5, 0), (3, 1)]
  (tab, hand) = (open_after(ridge_moves() + lays(flow)), each(Hand.mouse, Hand.finger))
  tab.click("Heights")
  (tiles, ember) = (saved_game(tab).tiles, top_of(tab, 0, -2, down: 0.22).moved(4.0, 0.0))
  expect camera.tile_shown_at(tiles, camera_of(tab).to_picture(ember)) == saved_game(tab).flow[1]
  drag(tab, hand, [ember])
  expect laid(tab) == flow[..11] + [(0, -2)]
}

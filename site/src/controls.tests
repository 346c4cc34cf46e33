// The score that the game is heading for. The figures are the owner's.
import test_tabs { BrowserTab, css }
import ./player { open_after, pick, store_moves, words }
import ./rules/samples { east, lays, sleeps, through_forest, turn_11 }

with test_tabs

// What the heading says, which has to be in the window with the map and the button.
fn heading_in_sight(tab: BrowserTab, width: Int, height: Int) -> Text {
  for target in [css("#island"), css(".heading"), "Let it harden"] {
    box = tab.bounding_box(target)
    expect box.x >= 0.0 and box.x + box.width <= F64(width)
    expect box.y >= 0.0 and box.y + box.height <= F64(height)
  }

  words(tab, ".heading")
}

test "the heading follows each move and Undo, in sight on a phone" {
  set_time_limit(2m)
  tab = open_after([])
  (width, height) = each((390, 844), (360, 640))
  tab.resize(width, height)
  expect words(tab, ".total") == "174" and heading_in_sight(tab, width, height) == "Heading for 140"
  pick(tab, east[..3])
  expect heading_in_sight(tab, width, height) == "Heading for 140"
  pick(tab, [(4, 0)])
  expect heading_in_sight(tab, width, height) == "Heading for 142 (+2)"
  pick(tab, [(2, 0)])
  expect heading_in_sight(tab, width, height) == "Heading for 140"
  tab.click("Undo")
  tab.click("Let it harden")
  expect heading_in_sight(tab, width, height) == "Heading for 142"
}

test "every view says how a flow compares with sleeping" {
  set_time_limit(2m)
  (moves, heading) = each(
    (lays(through_forest), "Heading for 122 (−18)"),
    (sleeps(3) + lays(east + [(5, 0), (6, 0)]), "Heading for 146 (+6)"),
  )
  tab = open_after(moves)
  for view in ["Heights", "Ages", "Show the range of ferns", "Island"] {
    tab.click(view)
    expect words(tab, ".heading") == heading
  }
}

test "the heading tells apart two flows with the same forecast" {
  set_time_limit(2m)
  tab = open_after(turn_11())
  pick(tab, [(-1, 0), (-2, 0), (-3, 0), (-4, 0)])
  expect words(tab, ".heading, .forecast") == "Heading for 144 (+2) | 144 once it hardens"
  for _ in 0..4 { tab.click("Undo") }
  pick(tab, [(1, -1), (2, -1), (3, -1), (4, -1)])
  expect words(tab, ".heading, .forecast") == "Heading for 158 (+16) | 144 once it hardens"
}

test "a flow that changes nothing in the end says so" {
  set_time_limit(2m)

  // Five tiles of new land make up for two of old forest.
  tab = open_after(lays([(0, 1), (1, 1), (2, 1), (3, 1), (2, 2), (3, 2), (4, 0), (2, 3)]))
  expect words(tab, ".heading") == "Heading for 140 (+0)"
}

test "the heading doesn't resize the island as it grows, or run into the gauge" {
  set_time_limit(3m)
  tab = open_after([])
  flow = lays([(1, -1), (2, -1), (3, -1), (4, -1)])
  for width in [320, 600, 897, 920, 1000, 1153] {
    tab.resize(width, 600)
    store_moves(tab, turn_11())
    island = tab.bounding_box(css("#island"))
    store_moves(tab, turn_11() + flow)
    expect words(tab, ".heading") == "Heading for 158 (+16)"
    expect (width, tab.bounding_box(css("#island"))) == (width, island)
    for part in [".gauge span", ".gauge div"] {
      expect not tab.bounding_box(css(".heading")).overlaps(tab.bounding_box(css(part)))
    }
  }
}

// The numbers on the charts, as the page paints them.
import test_tabs { BrowserTab, css, wait }
import ../player { open_after, saved_game, store_save, top_of }
import ../rules/hex { Hex }
import ../rules/samples { long_game, ridge_moves }
import ../rules/tile { Tile }

type FakeLettering {}

FakeLettering is Lettering {
  fn write(self, _pen: Pen, _text: Str, _middle: Point, _is_faint: Bool) {}
}

// What the next frames write on each tile. Any writing that's off a tile's middle fails the test.
fn next_writing(tiles: [Tile]) -> Map<Hex, Text> {
  start = Lettering.write.calls.size
  wait(300ms)
  var writing = Map<Hex, Text>()
  for call in Lettering.write.calls[start..] {
    tile = tiles.first_where(tile => camera.top(tile).distance(call.args.middle) < 0.001)
      else panic("a number is off its tile")
    expect writing.get_or_insert(tile.place, call.args.text) == call.args.text
  }

  writing
}

fn rock_and_forest(tab: BrowserTab) -> (Text, Text) {
  writing = next_writing(saved_game(tab).tiles)
  (writing[Hex { q: 2, r: 0 }], writing[Hex { q: 0, r: 1 }])
}

test "the charts paint a tile's height, and its age" with test_tabs, Lettering = FakeLettering {} {
  set_time_limit(2m)
  tab = open_after([])
  expect next_writing(saved_game(tab).tiles).is_empty()
  tab.click("Heights")
  expect rock_and_forest(tab) == ("4", "5")
  tab.click("Ages")
  expect rock_and_forest(tab) == ("0", "100")
  tab.click("Sleep")
  expect rock_and_forest(tab) == ("1", "101")
}

test "all through a game, each tile of land has its true numbers, and the sea has none"
    with test_tabs, Lettering = FakeLettering {} {
  set_time_limit(2m)
  tab = open_after([])
  store_save(tab, long_game)
  for turn in [0, 5, 14] {
    tab.type("Look back", "{turn}")
    tiles = saved_game(tab).tiles_after(turn)
    land = tiles.filter(tile => tile.elevation > 0)
    tab.click("Heights")
    expect next_writing(tiles) == Map.of(land, tile => (tile.place, "{tile.elevation}"))
    tab.click("Ages")
    expect next_writing(tiles) == Map.of(land, tile => (tile.place, "{tile.age}"))
  }
}

// How many pixels there are from the first white one to the last, across a tile's number.
fn ink_width(tab: BrowserTab, q: Int, r: Int) -> Int {
  middle = top_of(tab, q, r)
  row = List.filled_by(
    49,
    i => tab.color_at(css("#island"), middle.x + F64(i - 24), middle.y - 5.0),
  )
  first = row.find_where(color => color.b > 240) else return 0
  (row.find_last_where(color => color.b > 240) else first) - first + 1
}

test "the numbers reach the canvas, where 100 is much wider than 0" with test_tabs {
  set_time_limit(2m)
  tab = open_after([])
  tab.click("Ages")
  wait(300ms)
  (zero, hundred) = (ink_width(tab, 2, 0), ink_width(tab, 0, 1))
  expect 5 < zero and 2 * zero < hundred
}

// The tiles whose numbers the next frames write faintly.
fn next_faint(tiles: [Tile]) -> List<Hex> {
  start = Lettering.write.calls.size
  wait(300ms)
  faint = Lettering.write.calls[start..].filter(call => call.args.is_faint)
  tiles
    .filter(tile => faint.any(call => camera.top(tile).distance(call.args.middle) < 0.001))
    .map(tile => tile.place)
}

test "a number is faint behind a ridge that's 4 steps higher, and not behind one that's 3"
    with test_tabs, Lettering = FakeLettering {} {
  set_time_limit(2m)
  tab = open_after(ridge_moves())
  tab.click("Heights")
  tiles = saved_game(tab).tiles
  (writing, faint) = (next_writing(tiles), next_faint(tiles))
  for (q, r, number, is_faint) in [
    (0, -2, "3", true), (-1, -2, "2", true), (0, -1, "7", false), (1, -2, "4", false),
  ] {
    expect writing[Hex { q, r }] == number and faint.has(Hex { q, r }) == is_faint
  }
}

test "on both charts, just the numbers behind a ridge are faint, also when looking back"
    with test_tabs, Lettering = FakeLettering {} {
  set_time_limit(2m)
  tab = open_after([])
  store_save(tab, long_game)
  for turn in [5, 14] {
    tab.type("Look back", "{turn}")
    tiles = saved_game(tab).tiles_after(turn)
    heights = Map.of(tiles, tile => ((tile.place.q, tile.place.r), tile.elevation))
    var hidden = List<Hex>()
    for (q, r), height in heights {
      ridge = max(heights.get((q, r + 1)) else 0, heights.get((q - 1, r + 1)) else 0)
      if height > 0 and ridge >= height + 4 { hidden.push(Hex { q, r }) }
    }

    // The ridges come later in this game.
    expect hidden.is_empty() == (turn == 5)
    for chart in ["Heights", "Ages"] {
      tab.click(chart)
      expect next_faint(tiles) == hidden
    }
  }
}

// Down the middle of a number: how many rows have ink, and how bright the brightest is. The ground
// has too little blue to count.
fn ink_height_and_peak(tab: BrowserTab, q: Int, r: Int) -> (Int, Int) {
  middle = top_of(tab, q, r)
  rows = List.filled_by(19, i => {
    y = middle.y + F64(i - 14)
    [-2.0, 0.0, 2.0].map(x => tab.color_at(css("#island"), middle.x + x, y).b).max() else 0
  })

  (rows.count(blue => blue > 140), rows.max() else 0)
}

test "on the canvas, a faint number is smaller and dimmer than its ridge's" with test_tabs {
  set_time_limit(2m)
  tab = open_after(ridge_moves())
  tab.click("Heights")
  wait(300ms)
  (height, peak) = ink_height_and_peak(tab, 0, -2)
  (ridge_height, ridge_peak) = ink_height_and_peak(tab, 0, -1)
  expect 5 < height < ridge_height - 2 and 150 < peak < 210 and ridge_peak == 255
}

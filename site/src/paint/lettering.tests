// The numbers on the charts, as the page paints them.
import test_tabs { BrowserTab, css, wait }
import ../player { open_after, pixel_of, saved_game }
import ../rules/hex { Hex }
import ../rules/samples { long_game }
import ../rules/tile { Tile }

type FakeLettering {}

FakeLettering is Lettering {
  fn write(self, _pen: Pen, _text: Str, _middle: Point) {}
}

// What the next frames write on each tile. Any writing that's off a tile's middle fails the test.
fn next_writing(tiles: [Tile]) -> Map<Hex, Text> {
  start = Lettering.write.calls.size
  wait(300ms)
  var writing = Map<Hex, Text>()
  for call in Lettering.write.calls[start..] {
    tile = tiles.first_where(tile => camera.top(tile).distance(call.args.middle) < 0.001)
      else panic("a number is off its tile")
    expect writing.get_or_insert(tile.place, call.args.text) == call.args.text
  }

  writing
}

fn rock_and_forest(tab: BrowserTab) -> (Text, Text) {
  writing = next_writing(saved_game(tab).tiles)
  (writing[Hex { q: 2, r: 0 }], writing[Hex { q: 0, r: 1 }])
}

test "the charts paint a tile's height, and its age" with test_tabs, Lettering = FakeLettering {} {
  set_time_limit(2m)
  tab = open_after([])
  expect next_writing(saved_game(tab).tiles).is_empty()
  tab.click("Heights")
  expect rock_and_forest(tab) == ("4", "5")
  tab.click("Ages")
  expect rock_and_forest(tab) == ("0", "100")
  tab.click("Sleep")
  expect rock_and_forest(tab) == ("1", "101")
}

test "all through a game, each tile of land has its true numbers, and the sea has none"
    with test_tabs, Lettering = FakeLettering {} {
  set_time_limit(2m)
  tab = open_after([])
  tab.store(:local, "journal", long_game)
  for turn in [0, 5, 14] {
    tab.type("Look back", "{turn}")
    tiles = saved_game(tab).tiles_after(turn)
    land = tiles.filter(tile => tile.elevation > 0)
    tab.click("Heights")
    expect next_writing(tiles) == Map.of(land, tile => (tile.place, "{tile.elevation}"))
    tab.click("Ages")
    expect next_writing(tiles) == Map.of(land, tile => (tile.place, "{tile.age}"))
  }
}

// How many pixels there are from the first white one to the last, across a tile's number.
fn ink_width(tab: BrowserTab, q: Int, r: Int) -> Int {
  middle = pixel_of(tab, q, r)
  row = List.filled_by(
    49,
    i => tab.color_at(css("#island"), middle.x + F64(i - 24), middle.y - 5.0),
  )
  first = row.find_where(color => color.b > 240) else return 0
  (row.find_last_where(color => color.b > 240) else first) - first + 1
}

test "the numbers reach the canvas, where 100 is much wider than 0" with test_tabs {
  set_time_limit(2m)
  tab = open_after([])
  tab.click("Ages")
  wait(300ms)
  (zero, hundred) = (ink_width(tab, 2, 0), ink_width(tab, 0, 1))
  expect 5 < zero and 2 * zero < hundred
}

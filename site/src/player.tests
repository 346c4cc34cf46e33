// A player's hands and eyes, for the page tests. They all play island 1, and name a tile by its q
// and r. Due east of its vent are three tiles of bare rock, and then sea that's 1, 2 and 3 deep.
import json
import test_tabs { BrowserTab, TestColor, css, open_blank_tab, wait }
import ./paint/camera { Camera, Point }
import ./rules/hex { Hex }
import ./rules/journal { Journal, Move }
import ./rules/terrain

const first_tiles = terrain.new_game(1).tiles

pub const east: List<(Int, Int)> = [(1, 0), (2, 0), (3, 0), (4, 0)]

pub fn open_game() -> BrowserTab {
  tab = open_blank_tab()
  tab.set_frame_rate(4)
  tab.visit("/")
  tab
}

// Goes straight to a later point in the game. It would be slow to play out each turn.
pub fn open_after(moves: [Move]) -> BrowserTab {
  tab = open_game()
  tab.set_reduced_motion(true)
  tab.store(:local, "journal", json.encode(Journal { island: 1, moves }))
  tab
}

pub fn sleeps(count: Size) -> List<Move> { List.filled(count, Move.sleep) }

// Where a tile is on the canvas, or a spot that's `right` of its middle, in tile widths.
pub fn pixel_of(tab: BrowserTab, q: Int, r: Int, right: F64 = 0.0) -> Point {
  tile = first_tiles.first_where(tile => tile.place == Hex { q, r }) else panic("no such tile")
  box = tab.bounding_box(css("#island"))
  Camera { width: box.width, height: box.height }.to_pixels(camera.top(tile).moved(right, 0.0))
}

pub fn point(tab: BrowserTab, q: Int, r: Int, right: F64 = 0.0) {
  pixel = pixel_of(tab, q, r, right)
  tab.point_at(css("#island"), pixel.x, pixel.y)
}

pub fn click_at(tab: BrowserTab, pixel: Point) {
  tab.point_at(css("#island"), pixel.x, pixel.y)
  tab.pointer_down()
  tab.pointer_up()
}

pub fn pick(tab: BrowserTab, places: [(Int, Int)]) {
  for (q, r) in places { click_at(tab, pixel_of(tab, q, r)) }
}

pub fn pour(tab: BrowserTab, places: [(Int, Int)]) {
  pick(tab, places)
  tab.click("Let it harden")
}

pub fn words(tab: BrowserTab, selector: Str) -> Text { tab.texts(css(selector)).join(" | ") }

pub fn lava_left(tab: BrowserTab) -> Text { words(tab, ".gauge").replace(" lava left", "") }

pub fn color_of(tab: BrowserTab, q: Int, r: Int, right: F64 = 0.0) -> TestColor {
  wait(300ms)
  pixel = pixel_of(tab, q, r, right)
  tab.color_at(css("#island"), pixel.x, pixel.y)
}

pub fn is_fiery(color: TestColor) -> Bool { color.r > 220 and color.r > color.b + 50 }

// A player's hands and eyes, for the page tests. They name a tile by its q and r, and
// rules/samples.tests has the flows that they share.
import json
import test_tabs { BrowserTab, TestColor, css, open_blank_tab, wait }
import ./paint/camera { Camera, Point }
import ./rules/game { Game }
import ./rules/hex { Hex }
import ./rules/journal { Journal, Move }
import ./rules/terrain

const first_tiles = terrain.new_game(1).tiles

pub fn open_game() -> BrowserTab {
  tab = open_blank_tab()
  tab.set_frame_rate(4)
  tab.visit("/")
  tab
}

// Goes straight to a later point in the game. It would be slow to play out each turn.
pub fn open_after(moves: [Move]) -> BrowserTab {
  tab = open_game()
  tab.set_reduced_motion(true)
  tab.store(:local, "journal", json.encode(Journal { island: 1, moves }))
  tab
}

pub fn saved_game(tab: BrowserTab) -> Game {
  text = tab.stored(:local, "journal") else return terrain.new_game(1)
  json.decode<Journal>(text).replay()
}

// The tiles that have been laid in this turn, in order.
pub fn laid(tab: BrowserTab) -> List<(Int, Int)> {
  game = saved_game(tab)
  game.flow[1..].map(index => (game.tiles[index].place.q, game.tiles[index].place.r))
}

pub fn camera_of(tab: BrowserTab) -> Camera {
  box = tab.bounding_box(css("#island"))
  Camera { width: box.width, height: box.height }
}

// Where a tile's top is on the canvas now that flows have raised it, or a spot that's below that.
pub fn top_of(tab: BrowserTab, q: Int, r: Int, down: F64 = 0.0) -> Point {
  tile =
    saved_game(tab).tiles.first_where(tile => tile.place == Hex { q, r }) else panic("no such tile")
  camera_of(tab).to_pixels(camera.top(tile).moved(0.0, down))
}

// Where a tile is on the canvas, or a spot that's `right` of its middle, in tile widths.
pub fn pixel_of(tab: BrowserTab, q: Int, r: Int, right: F64 = 0.0) -> Point {
  tile = first_tiles.first_where(tile => tile.place == Hex { q, r }) else panic("no such tile")
  camera_of(tab).to_pixels(camera.top(tile).moved(right, 0.0))
}

pub fn crater_of(tab: BrowserTab) -> Point { top_of(tab, 0, 0, down: -0.42) }

pub fn point(tab: BrowserTab, q: Int, r: Int, right: F64 = 0.0) {
  pixel = pixel_of(tab, q, r, right)
  tab.point_at(css("#island"), pixel.x, pixel.y)
}

pub fn click_at(tab: BrowserTab, pixel: Point) {
  tab.point_at(css("#island"), pixel.x, pixel.y)
  tab.pointer_down()
  tab.pointer_up()
}

pub type Hand = mouse | finger

pub fn press_at(tab: BrowserTab, hand: Hand, pixel: Point) {
  if hand == :finger { return tab.finger_down(css("#island"), pixel.x, pixel.y) }
  tab.point_at(css("#island"), pixel.x, pixel.y)
  tab.pointer_down()
}

pub fn slide_to(tab: BrowserTab, hand: Hand, pixel: Point) {
  // A step can't name the canvas while it's behind a dialog.
  target = css(if tab.count(css("dialog")) > 0 { "dialog" } else { "#island" })
  (canvas, box) = (tab.bounding_box(css("#island")), tab.bounding_box(target))
  to = pixel.moved(canvas.x - box.x, canvas.y - box.y)
  match hand {
    :mouse => tab.point_at(target, to.x, to.y)
    :finger => tab.finger_move(target, to.x, to.y)
  }
}

pub fn let_go(tab: BrowserTab, hand: Hand) {
  if hand == :finger { tab.finger_up() } else { tab.pointer_up() }
}

// Goes straight from each pixel to the next.
pub fn drag(tab: BrowserTab, hand: Hand, pixels: [Point]) {
  press_at(tab, hand, pixels[0])
  for pixel in pixels[1..] { slide_to(tab, hand, pixel) }
  let_go(tab, hand)
}

pub fn pick(tab: BrowserTab, places: [(Int, Int)]) {
  for (q, r) in places { click_at(tab, pixel_of(tab, q, r)) }
}

pub fn pour(tab: BrowserTab, places: [(Int, Int)]) {
  pick(tab, places)
  tab.click("Let it harden")
}

pub fn words(tab: BrowserTab, selector: Str) -> Text { tab.texts(css(selector)).join(" | ") }

pub fn lava_left(tab: BrowserTab) -> Text { words(tab, ".gauge").replace(" lava left", "") }

pub fn color_of(tab: BrowserTab, q: Int, r: Int, right: F64 = 0.0) -> TestColor {
  wait(300ms)
  pixel = pixel_of(tab, q, r, right)
  tab.color_at(css("#island"), pixel.x, pixel.y)
}

pub fn is_fiery(color: TestColor) -> Bool { color.r > 220 and color.r > color.b + 50 }

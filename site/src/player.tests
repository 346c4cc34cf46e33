// A player's hands and eyes, for the page tests. They name a tile by its q and r, and
// rules/samples.tests has the flows that they share.
import json
import test_tabs { BrowserTab, TestColor, css, open_blank_tab, wait }
import ./paint/camera { Camera, Point }
import ./rules/game { Game }
import ./rules/journal { Journal, Move }
import ./rules/samples { east, index_of }
import ./rules/terrain
import ./rules/tile { Tile }

pub fn open_game() -> BrowserTab {
  tab = open_blank_tab()
  tab.set_frame_rate(4)
  tab.visit("/")
  tab
}

// Goes straight to a later point in the game. It would be slow to play out each turn.
pub fn open_after(moves: [Move]) -> BrowserTab {
  tab = open_game()
  tab.set_reduced_motion(true)
  store_moves(tab, moves)
  tab
}

// A small window paints faster.
pub fn open_small(moves: [Move]) -> BrowserTab {
  tab = open_after(moves)
  tab.resize(360, 640)
  tab
}

// After one flow and 13 turns of sleep, all 41 tiles are forest or crater, and nothing flies.
pub fn open_finished() -> BrowserTab {
  tab = open_game()
  tab.set_reduced_motion(true)  // It would be slow to play out each turn.
  pour(tab, east)
  for _ in 0..13 { tab.click("Sleep") }
  tab
}

pub fn open_future(moves: [Move]) -> BrowserTab {
  tab = open_after(moves)
  tab.press("4")
  tab
}

// Replaces the saved game, as another tab would.
pub fn store_moves(tab: BrowserTab, moves: [Move], island: Int = 1, is_heard: Bool = true) {
  store_save(tab, json.encode(Journal { island, moves }), is_heard)
}

pub fn store_save(tab: BrowserTab, text: Str, is_heard: Bool = true) {
  tab.store(:local, "journal", text, is_heard)
}

pub fn save_of(tab: BrowserTab) -> Text? { tab.stored(:local, "journal") }

pub fn saved_game(tab: BrowserTab) -> Game {
  text = save_of(tab) else return terrain.new_game(1)
  json.decode<Journal>(text).replay()
}

// The tiles that have been laid in this turn, in order.
pub fn laid(tab: BrowserTab) -> List<(Int, Int)> {
  game = saved_game(tab)
  game.flow[1..].map(index => (game.tiles[index].place.q, game.tiles[index].place.r))
}

pub fn camera_of(tab: BrowserTab) -> Camera {
  box = tab.bounding_box(css("#island"))
  Camera { width: box.width, height: box.height }
}

// The island that the page should be showing. A damaged save opens as island 1.
fn shown_tiles(tab: BrowserTab) -> List<Tile> {
  journal = json.try_decode<Journal>(save_of(tab) else "") else Journal { island: 1 }
  game = journal.replay()
  if not game.is_over() { return game.tiles }
  game.tiles_after(tab.value("Look back").to_int() else panic("not a turn"))
}

// Where the middle of a tile's top is on the canvas, at the height that it has now. `right` and
// `down` are in tile widths.
pub fn top_of(tab: BrowserTab, q: Int, r: Int, right: F64 = 0.0, down: F64 = 0.0) -> Point {
  camera_of(tab).to_pixels(camera.top(shown_tiles(tab)[index_of(q, r)]).moved(right, down))
}

pub fn crater_of(tab: BrowserTab) -> Point { top_of(tab, 0, 0, down: -0.42) }

pub fn point(tab: BrowserTab, q: Int, r: Int, right: F64 = 0.0) {
  pixel = top_of(tab, q, r, right)
  tab.point_at(css("#island"), pixel.x, pixel.y)
}

pub fn click_at(tab: BrowserTab, pixel: Point) {
  tab.point_at(css("#island"), pixel.x, pixel.y)
  tab.pointer_down()
  tab.pointer_up()
}

pub type Hand = mouse | finger

pub fn press_at(tab: BrowserTab, hand: Hand, pixel: Point) {
  if hand == :finger { return tab.finger_down(css("#island"), pixel.x, pixel.y) }
  tab.point_at(css("#island"), pixel.x, pixel.y)
  tab.pointer_down()
}

pub fn slide_to(tab: BrowserTab, hand: Hand, pixel: Point) {
  // A step can't name the canvas while it's behind a dialog.
  target = css(if tab.count(css("dialog")) > 0 { "dialog" } else { "#island" })
  (canvas, box) = (tab.bounding_box(css("#island")), tab.bounding_box(target))
  to = pixel.moved(canvas.x - box.x, canvas.y - box.y)
  match hand {
    :mouse => tab.point_at(target, to.x, to.y)
    :finger => tab.finger_move(target, to.x, to.y)
  }
}

pub fn let_go(tab: BrowserTab, hand: Hand) {
  if hand == :finger { tab.finger_up() } else { tab.pointer_up() }
}

// Goes straight from each pixel to the next.
pub fn drag(tab: BrowserTab, hand: Hand, pixels: [Point]) {
  press_at(tab, hand, pixels[0])
  for pixel in pixels[1..] { slide_to(tab, hand, pixel) }
  let_go(tab, hand)
}

pub fn pick(tab: BrowserTab, places: [(Int, Int)]) {
  for (q, r) in places { click_at(tab, top_of(tab, q, r)) }
}

pub fn pour(tab: BrowserTab, places: [(Int, Int)]) {
  pick(tab, places)
  tab.click("Let it harden")
}

pub fn look_ahead(tab: BrowserTab, turn: Int) { tab.type("Look ahead", "{turn}") }

pub fn words(tab: BrowserTab, selector: Str) -> Text { tab.texts(css(selector)).join(" | ") }

pub fn lava_left(tab: BrowserTab) -> Text { words(tab, ".gauge").replace(" lava left", "") }

pub fn chosen_view(tab: BrowserTab) -> Text { words(tab, ".lenses [aria-pressed=true]") }

pub fn notes_on(tab: BrowserTab, q: Int, r: Int) -> Text {
  point(tab, q, r)
  words(tab, ".notes h2, .notes small, .notes p")
}

pub fn color_of(tab: BrowserTab, q: Int, r: Int, right: F64 = 0.0) -> TestColor {
  wait(300ms)
  pixel = top_of(tab, q, r, right)
  tab.color_at(css("#island"), pixel.x, pixel.y)
}

pub fn is_fiery(color: TestColor) -> Bool { color.r > 220 and color.r > color.b + 50 }

// An ember is #ff7a1f, and its green tells it from lava.
pub fn is_ember(color: TestColor) -> Bool { color.g == 0x7a }

// Searches the air over a tile for the red of a bird's body.
pub fn has_bird(tab: BrowserTab, q: Int, r: Int) -> Bool {
  wait(300ms)
  middle = top_of(tab, q, r)
  for down in -24..=6 by 2 {
    for right in -18..=18 by 6 {
      color = tab.color_at(css("#island"), middle.x + F64(right), middle.y + F64(down))
      if (color.r, color.g, color.b) == (238, 43, 43) { return true }
    }
  }

  false
}

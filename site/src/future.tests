// The Future view. The figures are the owner's.
import json
import random
import test_tabs { BrowserTab, TestColor, css, wait }
import ./paint/camera { Point }
import ./player {
  Hand, camera_of, chosen_view, color_of, drag, has_bird, is_ember, is_fiery, lava_left, look_ahead,
  open_after, open_future, open_game, open_small, pick, save_of, saved_game, store_moves, top_of,
  words,
}
import ./rules/journal { Journal }
import ./rules/samples { east, lays, long_game, ridge_moves, sleeps, through_forest, turn_11 }

with test_tabs

// The slider's turn and its range. The caption has to agree.
fn slider(tab: BrowserTab) -> Text {
  turn = tab.value("Look ahead")
  expect words(tab, ".future h2") == "After turn {turn}, if you pour no more"
  ends = ["min", "max"].map(end => tab.attribute("Look ahead", end) else "none")
  "{turn} in {ends.join(" to ")}"
}

// The total, and the counts of land, old forest, butterflies and honeycreepers.
fn score(tab: BrowserTab) -> Text {
  counts = tab.texts(css(".tally")).map(line => line.cut_text(" × ").1 else "none")
  "{words(tab, ".forecast, .total")} from {counts.join(", ")}"
}

test "Future scores the island after the turn that's chosen, and saves nothing" {
  set_time_limit(2m)
  tab = open_game()
  expect not tab.is_visible("Look ahead")
  keys = tab.stored_keys(:local)
  tab.press("4")
  expect slider(tab) == "14 in 1 to 14" and score(tab) == "140 from 40, 12, 0, 0"
  look_ahead(tab, 3)
  expect slider(tab) == "3 in 1 to 14" and words(tab, ".total") == "158"
  expect words(tab, ".timeline h2, .heading") == "Heading for 140 | Turn 1 of 14"
  expect tab.stored_keys(:local) == keys and save_of(tab) is none
  expect tab.is_disabled("Undo") and words(tab, ".best") == ""
}

test "the slider outlasts moves and other views, and only ever moves up by itself" {
  set_time_limit(2m)
  tab = open_future([])
  look_ahead(tab, 3)
  pick(tab, east)
  expect score(tab) == "178 from 41, 12, 12, 2" and lava_left(tab) == "4 of 8"
  expect tab.count(css(".future p")) == 0
  tab.click("Let it harden")
  tab.click("Sleep")
  expect slider(tab) == "3 in 3 to 14"
  tab.click("Sleep")
  expect slider(tab) == "4 in 4 to 14" and words(tab, ".total") == "162"
  tab.click("Island")
  expect words(tab, ".total") == "178"
  tab.click("Undo")
  tab.click("Future")
  expect slider(tab) == "4 in 3 to 14"
  look_ahead(tab, 3)
  expect words(tab, ".total") == "178"
}

test "the slider moves up while it's out of sight, and for another tab's turns" {
  set_time_limit(2m)
  (tab, other) = (open_future([]), open_game())
  look_ahead(tab, 1)
  tab.click("Ages")
  other.click("Sleep")
  other.click("Undo")
  tab.click("Future")
  expect slider(tab) == "2 in 1 to 14"
}

test "the slider starts at 14 after a reload, or a new island from any tab" {
  set_time_limit(2m)
  tab = open_future(sleeps(2))
  look_ahead(tab, 5)
  tab.reload()
  tab.press("4")
  expect slider(tab) == "14 in 3 to 14"
  for island in [1, 2] {
    look_ahead(tab, 5)
    store_moves(tab, [], island)
    expect slider(tab) == "14 in 1 to 14"
  }

  look_ahead(tab, 5)
  tab.click("New island")
  tab.click("Restart island 2")
  expect slider(tab) == "14 in 1 to 14"
}

test "the rank to aim for stays today's" {
  set_time_limit(2m)

  // After nine turns of this game the score is 289, and sleeping would take it below 250.
  saved = json.decode<Journal>(long_game)
  var journal = Journal { island: saved.island }
  for move in saved.moves {
    if journal.replay().history.size < 9 { journal.add([move]) }
  }

  tab = open_after([])
  store_moves(tab, journal.moves, journal.island)
  expect words(tab, ".total, .goal small") == "289 | Finish on 310 for “Fern coast”"
  tab.press("4")
  expect words(tab, ".total, .goal small") == "195 | Finish on 310 for “Fern coast”"
  for _ in 0..5 { tab.press("s") }
  expect words(tab, ".ending h2") == "Lonely cinder: 195 points"
}

test "when the game ends, Future gives way to Island and can't be chosen" {
  set_time_limit(2m)
  tab = open_after(turn_11() + lays([(1, -1), (2, -1), (3, -1), (4, -1)]))
  tab.click("Future")
  for key in ["h", "s", "s"] { tab.press(key) }
  expect slider(tab) == "14 in 14 to 14" and words(tab, ".best") == ""
  tab.press("s")
  expect words(tab, ".ending h2") == "Lonely cinder: 158 points" and chosen_view(tab) == "Island"
  expect not tab.screen().contains("Heading for") and not tab.is_visible("Look ahead")
  expect tab.is_disabled("Future")
  for (key, view) in [("4", "Island"), ("2", "Heights"), ("4", "Heights"), ("1", "Island")] {
    tab.press(key)
    expect chosen_view(tab) == view
  }

  tab.click("Undo")
  expect chosen_view(tab) == "Island" and tab.is_enabled("Future")
}

test "Future gives way for good when another tab ends the game" {
  set_time_limit(2m)
  (tab, other) = (open_future(sleeps(13)), open_game())
  other.click("Sleep")
  expect chosen_view(tab) == "Island"
  other.click("Undo")
  expect chosen_view(tab) == "Island"
}

test "the game's keys work while the slider has the focus" {
  set_time_limit(2m)
  tab = open_future(lays(east))
  tab.focus("Look ahead")
  for key in ["left", "h", "s", "ctrl+z"] { tab.press(key) }
  expect slider(tab) == "13 in 2 to 14"
  tab.press("2")
  expect chosen_view(tab) == "Heights"
  tab.press("s")
  expect words(tab, ".timeline h2") == "Turn 3 of 14"
}

fn land_colors(tab: BrowserTab) -> List<TestColor> {
  wait(300ms)
  view = camera_of(tab)
  saved_game(tab).tiles.filter(tile => tile.is_land()).map(tile => {
    pixel = view.to_pixels(camera.top(tile).moved(0.2, 0.0))
    tab.color_at(css("#island"), pixel.x, pixel.y)
  })
}

test "with no flow, Future paints what sleeping brings, and Island stays on today" {
  set_time_limit(2m)
  tab = open_after([])
  today = land_colors(tab)
  tab.press("4")
  look_ahead(tab, 3)
  foretold = land_colors(tab)
  tab.press("1")
  expect land_colors(tab) == today and foretold != today
  for _ in 0..3 { tab.press("s") }
  expect land_colors(tab) == foretold
}

test "Future paints the wildlife of the turn shown" {
  set_time_limit(2m)

  // Of today's two honeycreepers, one leaves in turn 1, and the other in turn 2.
  tab = open_future([])
  look_ahead(tab, 1)
  expect has_bird(tab, -1, 0) and not has_bird(tab, -1, 1)
  look_ahead(tab, 2)
  expect not has_bird(tab, -1, 0)
}

// Lichen and its ground are the only pale gray on the map.
fn is_lichen(color: TestColor) -> Bool {
  color.r > 130 and color.g > 130 and color.b > 110 and (color.r - color.b).abs() < 60
}

test "molten tiles show as lava until the flow can harden, and then as plants in a glowing rim" {
  set_time_limit(2m)
  tab = open_future(lays(east[..3]))
  look_ahead(tab, 3)
  expect is_fiery(color_of(tab, 2, 0, right: 0.3))

  // The sea has its ember, on the water.
  expect is_ember(color_of(tab, 4, 0))
  pick(tab, [(4, 0)])
  for q in [2, 4] {
    expect is_lichen(color_of(tab, q, 0, right: 0.3)) and is_fiery(color_of(tab, q, 0, right: 0.42))
  }

  tab.click("Let it harden")
  expect not is_fiery(color_of(tab, 4, 0, right: 0.42))
}

// How a rim looks at the middle of each side, clockwise from the right one. No plant has much red.
fn rim_of(tab: BrowserTab, q: Int, r: Int) -> Text {
  wait(300ms)
  sides = [
    (0.435, 0.0), (0.218, 0.301), (-0.218, 0.301), (-0.435, 0.0), (-0.218, -0.301), (0.218, -0.301),
  ]
  looks = sides.map(((right, down)) => {
    pixel = top_of(tab, q, r, right, down)
    color = tab.color_at(css("#island"), pixel.x, pixel.y)
    if is_fiery(color) { "bright" } else if 100 < color.r < 180 { "faint" } else { "none" }
  })

  looks.join(" ")
}

test "a rim is faint just where it passes behind a ridge" {
  set_time_limit(2m)
  tab = open_future(ridge_moves())
  pick(tab, [(0, -1), (0, -2), (0, -3)])
  tab.hover("Undo")
  expect rim_of(tab, 0, -1) == "bright bright bright bright bright bright"
  expect rim_of(tab, 0, -2) == "faint faint faint faint bright bright"
}

test "a turn's end isn't played out over the future" {
  set_time_limit(2m)
  tab = open_future(lays(east))
  tab.set_reduced_motion(false)
  look_ahead(tab, 3)
  wait(300ms)
  tab.click("Let it harden")
  expect is_lichen(color_of(tab, 4, 0, right: 0.44))
}

test "presses, drags and keys do in Future just what they do in Island" {
  set_time_limit(4m)
  (tab, hand) = (open_small([]), each(Hand.mouse, Hand.finger))
  view = camera_of(tab)
  logs = ["Island", "Future"].map(name => {
    store_moves(tab, ridge_moves())
    tab.reload()
    tab.click(name)
    var rng = random.new(Int(hand)), log = List<Text>()
    for round in 0..12 {
      game = saved_game(tab)
      near = game.flow + game.ember_tiles()
      from = camera.top(game.tiles[near[rng.below(near.size)]])
      to = from.moved(6.0 * rng.float() - 3.0, 4.0 * rng.float() - 2.0)
      path: List<Point> = if round % 3 == 0 {
        [from]
      } else {
        [from, Point(to.x.clamp(-7.0, 7.0), to.y)]
      }

      drag(tab, hand, path.map(point => view.to_pixels(point)))
      if round % 4 == 3 {
        for key in ["right", "enter", "h"] { tab.press_in(css("#island"), key) }
      }

      log.push("{save_of(tab) else ""} {words(tab, ".controls")}")
    }

    expect chosen_view(tab) == name and saved_game(tab).history.size > 3
    log
  })

  expect logs[0] == logs[1]
}

// The land that has a violet outline.
fn outlined_tiles(tab: BrowserTab) -> List<(Int, Int)> {
  wait(300ms)
  view = camera_of(tab)
  outlined = saved_game(tab).tiles.filter(tile => {
    pixel = view.to_pixels(camera.top(tile).moved(0.42, 0.0))
    tile.is_land()
      and tab.color_at(css("#island"), pixel.x, pixel.y)
        == TestColor { r: 217, g: 179, b: 255, a: 255 }
  })

  outlined.map(tile => (tile.place.q, tile.place.r))
}

test "the tiles that a flow sets back are marked and counted, at the turn shown" {
  set_time_limit(3m)
  tab = open_future(lays(through_forest))
  island = tab.bounding_box(css("#island"))
  expect outlined_tiles(tab) == [] and tab.count(css(".future p")) == 0
  look_ahead(tab, 7)
  expect words(tab, ".future p") == "This flow sets back 2 tiles that it spares."
  expect outlined_tiles(tab) == [(-1, 3), (0, 3)] and tab.bounding_box(css("#island")) == island
  look_ahead(tab, 6)
  expect outlined_tiles(tab) == [] and tab.count(css(".future p")) == 0
  look_ahead(tab, 3)
  expect words(tab, ".future p") == "This flow sets back 1 tile that it spares."
  expect outlined_tiles(tab) == [(3, -1)]

  // Short of the sea, the flow sets nothing back.
  tab.click("Undo")
  expect outlined_tiles(tab) == [] and tab.count(css(".future p")) == 0
}

test "a restart puts the slider back, unless it's another tab's and looks like Undo" {
  set_time_limit(2m)
  (tiles, is_elsewhere, turn) = each((1, true, 5), (1, false, 14), (2, true, 14), (2, false, 14))
  tab = open_game()
  pick(tab, east[..tiles])
  tab.click("Future")
  look_ahead(tab, 5)
  restarter = if is_elsewhere { open_game() } else { tab }
  restarter.click("New island")
  restarter.click("Restart island 1")
  expect lava_left(tab) == "8 of 8" and slider(tab) == "{turn} in 1 to 14"
}

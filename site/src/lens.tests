import test_tabs { BrowserTab, TestColor, css }
import ./paint/camera { Point }
import ./player { camera_of, color_of, open_game, pick, saved_game, words }
import ./rules/hex { Hex }

with test_tabs

// The color near a tile's edge, clear of its number and its embers.
fn shade(tab: BrowserTab, q: Int, r: Int) -> TestColor { color_of(tab, q, r, right: 0.36) }

test "tiles share a color just when they share a height, or an age" {
  // (2, 0) is as high as (2, -1), and as old as (3, 0).
  tab = open_game()
  tab.click("Heights")
  expect shade(tab, 2, 0) == shade(tab, 2, -1) and shade(tab, 2, 0) != shade(tab, 3, 0)
  tab.click("Ages")
  expect shade(tab, 2, 0) != shade(tab, 2, -1) and shade(tab, 2, 0) == shade(tab, 3, 0)
}

test "a plant in the guide darkens what's out of its range, until it's picked again" {
  // (2, 2) touches the old forest, and (3, 2) is two tiles from it.
  tab = open_game()
  tab.set_reduced_motion(true)
  (near, far) = (color_of(tab, 2, 2), color_of(tab, 3, 2))
  tab.click("Show the range of trees")
  expect words(tab, ".lenses p") == "Lit tiles are in range of trees."
  expect color_of(tab, 2, 2) == near and color_of(tab, 3, 2).g < far.g / 2
  tab.click("Show the range of trees")
  expect color_of(tab, 3, 2) == far
  tab.click("Show the range of shrubs")
  expect color_of(tab, 3, 2) == far
}

test "a parent's range goes dark as soon as lava is laid on it" {
  // Of the old forest, only (1, 2) touches (2, 2).
  tab = open_game()
  tab.set_reduced_motion(true)
  tab.click("Show the range of trees")
  pick(tab, [(0, 1), (0, 2)])
  lit = shade(tab, 2, 2)
  pick(tab, [(1, 2)])
  expect shade(tab, 2, 2).g < lit.g / 2
}

fn tiles_under_buttons(tab: BrowserTab) -> List<Hex> { tiles_under(tab, css(".lenses .segmented")) }

fn tiles_under(tab: BrowserTab, target: Str) -> List<Hex> {
  (tiles, view) = (saved_game(tab).tiles, camera_of(tab))
  (canvas, box) = (tab.bounding_box(css("#island")), tab.bounding_box(target))
  var covered = List<Hex>()
  for down in 0..=8 {
    for right in 0..=50 {
      pixel = Point(
        box.x - canvas.x + box.width * F64(right) / 50.0,
        box.y - canvas.y + box.height * F64(down) / 8.0,
      )
      index = camera.tile_shown_at(tiles, view.to_picture(pixel)) else continue
      if not covered.has(tiles[index].place) { covered.push(tiles[index].place) }
    }
  }

  covered
}

test "in a window of 897 by 500, the view buttons cover no tile" {
  tab = open_game()
  tab.resize(897, 500)
  expect tiles_under_buttons(tab) == []
}

test "the view buttons and the slider cover no tile in a window of any shape" {
  set_time_limit(4m)
  tab = open_game()
  tab.click("Future")

  // These are on both sides of each width at which the layout changes.
  for width in [360, 896, 897, 1000, 1100, 1152, 1153, 1279, 1280, 1400] {
    for height in [400, 500, 580, 660, 740, 840, 1000] {
      tab.resize(width, height)
      expect (width, height, tiles_under_buttons(tab)) == (width, height, [])
      expect (width, height, tiles_under(tab, "Look ahead")) == (width, height, [])
    }
  }
}

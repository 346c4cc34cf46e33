import test_tabs { BrowserTab, TestColor }
import ./player { color_of, open_game, pick, words }

with test_tabs

// The color near a tile's edge, clear of its number and its embers.
fn shade(tab: BrowserTab, q: Int, r: Int) -> TestColor { color_of(tab, q, r, right: 0.36) }

test "tiles share a color just when they share a height, or an age" {
  // (2, 0) is as high as (2, -1), and as old as (3, 0).
  tab = open_game()
  tab.click("Heights")
  expect shade(tab, 2, 0) == shade(tab, 2, -1) and shade(tab, 2, 0) != shade(tab, 3, 0)
  tab.click("Ages")
  expect shade(tab, 2, 0) != shade(tab, 2, -1) and shade(tab, 2, 0) == shade(tab, 3, 0)
}

test "a plant in the guide darkens what's out of its range, until it's picked again" {
  // (2, 2) touches the old forest, and (3, 2) is two tiles from it.
  tab = open_game()
  tab.set_reduced_motion(true)
  (near, far) = (color_of(tab, 2, 2), color_of(tab, 3, 2))
  tab.click("Show the range of trees")
  expect words(tab, ".lenses p") == "Lit tiles are in range of trees."
  expect color_of(tab, 2, 2) == near and color_of(tab, 3, 2).g < far.g / 2
  tab.click("Show the range of trees")
  expect color_of(tab, 3, 2) == far
  tab.click("Show the range of shrubs")
  expect color_of(tab, 3, 2) == far
}

test "a parent's range goes dark as soon as lava is laid on it" {
  // Of the old forest, only (1, 2) touches (2, 2).
  tab = open_game()
  tab.set_reduced_motion(true)
  tab.click("Show the range of trees")
  pick(tab, [(0, 1), (0, 2)])
  lit = shade(tab, 2, 2)
  pick(tab, [(1, 2)])
  expect shade(tab, 2, 2).g < lit.g / 2
}

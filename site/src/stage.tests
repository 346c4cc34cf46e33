// What the canvas shows, at a few pixels, and the shape of the mouse over it.
import test_tabs { BrowserTab, css, open_tab, wait }
import ./player { color_of, has_bird, is_ember, is_fiery, open_game, pick, point, pour }
import ./rules/samples { east, full_flow }

with test_tabs

test "the island is painted in the middle of the canvas" {
  tab = open_tab("/")
  wait(100ms)
  box = tab.bounding_box(css("#island"))
  expect tab.color_at(css("#island"), box.width / 2.0, box.height / 2.0).a == 255
}

test "embers show where lava can go, and lava shows where it's been laid" {
  tab = open_game()
  expect is_fiery(color_of(tab, 1, 0)) and not is_fiery(color_of(tab, 2, 0))
  pick(tab, east)
  expect is_fiery(color_of(tab, 2, 0))

  // Water that's 2 deep has an ember on each side of its middle, and none on it.
  expect is_ember(color_of(tab, 5, 0, right: 0.115)) and not is_ember(color_of(tab, 5, 0))
  expect is_ember(color_of(tab, 4, -1))
}

test "the sea turns to glowing rock, which goes dark, then pale with lichen, then green" {
  tab = open_game()
  sea = color_of(tab, 4, 0, right: 0.44)
  expect sea.b > sea.r + 100

  pour(tab, east)
  glow = color_of(tab, 4, 0, right: 0.44)
  expect glow.r > glow.b + 60
  wait(3s)
  rock = color_of(tab, 4, 0, right: 0.44)
  expect rock.a == 255 and max(rock.r, max(rock.g, rock.b)) < 90

  tab.click("Sleep")
  wait(3s)
  lichen = color_of(tab, 4, 0, right: 0.44)
  expect lichen.r >= lichen.g > 150

  tab.click("Sleep")
  tab.click("Sleep")
  wait(3s)
  ferns = color_of(tab, 4, 0, right: 0.44)
  expect ferns.g > ferns.r + 25 and ferns.g > ferns.b + 70
}

test "with reduced motion, a turn shows at once" {
  tab = open_game()
  tab.set_reduced_motion(true)
  pour(tab, east)
  expect color_of(tab, 4, 0, right: 0.44).r < 90
}

test "a honeycreeper is painted over its tile for as long as it lives there" {
  set_time_limit(2m)

  // The lichen at (-1, 2) turns to ferns in the first turn, and (-1, 1) then has only three stages.
  tab = open_game()
  tab.set_reduced_motion(true)
  expect has_bird(tab, -1, 1)
  tab.click("Sleep")
  expect not has_bird(tab, -1, 1)
}

// The style sheet gives this class its cursor.
fn is_hand_over(tab: BrowserTab, q: Int, r: Int) -> Bool {
  point(tab, q, r)
  tab.count(css("#island.can-pour")) == 1
}

test "the mouse is a hand just over a tile with embers, hollow or not" {
  set_time_limit(2m)
  tab = open_game()
  expect is_hand_over(tab, 1, 0) and not is_hand_over(tab, 2, 0) and not is_hand_over(tab, 0, 0)
  pick(tab, full_flow)
  expect is_hand_over(tab, 2, 1) and not is_hand_over(tab, 4, 1) and not is_hand_over(tab, 2, 0)
}

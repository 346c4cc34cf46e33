import math { tau }
import random
import test_tabs { BrowserTab, css, wait }
import ./paint/camera { Point }
import ./player {
  click_at, color_of, drag, has_bird, is_ember, is_fiery, lava_left, open_after, open_game,
  open_small, pick, point, pour, save_of, top_of, words,
}
import ./rules/samples { east, full_flow, lays, ridge_moves }

with test_tabs

test "a flow is laid a tile at a time, and can harden only at the sea" {
  tab = open_game()
  expect lava_left(tab) == "8 of 8" and tab.is_disabled("Undo")
  pick(tab, east[..3])
  expect lava_left(tab) == "5 of 8" and tab.count(css(".gauge i.spent")) == 3
  expect words(tab, ".advice") == "Keep going, down to the sea."
  expect tab.is_disabled("Let it harden")
  pick(tab, [(4, 0), (5, 0)])
  expect lava_left(tab) == "2 of 8"
  tab.double_click("Let it harden")
  expect lava_left(tab) == "7 of 7"
}

test "embers show where lava can go, and lava shows where it's been laid" {
  tab = open_game()
  expect is_fiery(color_of(tab, 1, 0)) and not is_fiery(color_of(tab, 2, 0))
  pick(tab, east)
  expect is_fiery(color_of(tab, 2, 0))

  // Water that's 2 deep has an ember on each side of its middle, and none on it.
  expect is_ember(color_of(tab, 5, 0, right: 0.115)) and not is_ember(color_of(tab, 5, 0))
  expect is_ember(color_of(tab, 4, -1))
}

test "one quick drag lays every tile that it crosses, and hovering lays none" {
  tab = open_game()
  point(tab, 0, 0)
  tab.pointer_down()
  point(tab, 4, 0)
  tab.pointer_up()
  expect lava_left(tab) == "4 of 8"
  point(tab, 5, 0)
  expect lava_left(tab) == "4 of 8"
}

test "each refusal says why, and takes no lava" {
  set_time_limit(2m)
  tab = open_game()
  pick(tab, [(3, 0)])
  expect words(tab, ".advice") == "Lava has to get there from the vent. Follow the embers."
  pick(tab, east + [(4, -1), (4, -2)])
  expect words(tab, ".advice") == "Lava never runs uphill."
  pick(tab, [(5, 0), (6, 0)])
  expect words(tab, ".advice")
    == "There isn't enough lava left, and the last tile is the only way there."
  expect lava_left(tab) == "1 of 8"
  pick(tab, [(3, 1)])
  expect words(tab, ".advice") == "The lava can go no further. Let it harden."
  pick(tab, [(6, 0)])
  expect words(tab, ".advice") == "There isn't enough lava left for that tile."
  expect lava_left(tab) == "0 of 8"
}

test "a flow that runs out on land says so, and warns of the forest under it" {
  tab = open_game()
  pick(tab, [(1, 0), (0, 1), (-1, 1), (-1, 0), (0, -1), (1, -1), (2, 0), (1, 1)])
  expect words(tab, ".advice")
    == "This flow has stopped short of the sea. Undo, or sleep this turn."
      + " This buries 2 tiles of old forest."
  tab.click("Sleep")
  expect lava_left(tab) == "7 of 7"
}

test "picking lava lifts it and what it feeds, but dragging from it starts a branch" {
  tab = open_game()
  pick(tab, east + [(3, 0)])
  expect lava_left(tab) == "6 of 8"
  point(tab, 2, 0)
  tab.pointer_down()
  point(tab, 2, 1)
  point(tab, 2, 0)
  tab.pointer_up()
  expect lava_left(tab) == "5 of 8"
}

test "Undo goes back through a turn, and then through its tiles" {
  tab = open_game()
  pour(tab, east)
  tab.click("Undo")
  expect lava_left(tab) == "4 of 8" and tab.is_enabled("Let it harden")
  tab.click("Undo")
  expect lava_left(tab) == "5 of 8" and tab.is_disabled("Let it harden")
}

test "a finger lays lava, and a touch that's interrupted lifts nothing" {
  tab = open_game()
  (first, second) = (top_of(tab, 1, 0), top_of(tab, 2, 0))
  tab.finger_down(css("#island"), first.x, first.y)
  tab.finger_move(css("#island"), second.x, second.y)
  tab.finger_up()
  tab.finger_down(css("#island"), first.x, first.y)
  tab.cancel_touch()
  point(tab, 3, 0)
  expect lava_left(tab) == "6 of 8"
}

test "a drag ends when the page loses the pointer, though it hears no release" {
  tab = open_game()
  point(tab, 0, 0)
  tab.pointer_down()
  point(tab, 1, 0)

  // Chromium sends only this if the button was let go elsewhere, as over a context menu.
  tab.fire_event(css("#island"), "lostpointercapture")
  point(tab, 4, 0)
  expect lava_left(tab) == "7 of 8"
}

test "a finger on the volcano doesn't steer or end another finger's press" {
  // The longer slide is a pinch, which zooms the page and calls off the press.
  (slide, left) = each((2.0, "6 of 8"), (20.0, "5 of 8"))
  tab = open_game()
  pick(tab, [(1, 0), (2, 0), (2, -1)])
  (vent, molten) = (top_of(tab, 0, 0), top_of(tab, 2, -1))
  tab.finger_down(css("#island"), vent.x, vent.y)
  tab.finger_down(css("#island"), molten.x, molten.y, finger: 2)
  tab.finger_move(css("#island"), vent.x, vent.y - slide)
  tab.finger_up()
  expect lava_left(tab) == "5 of 8"
  tab.finger_up(finger: 2)
  expect lava_left(tab) == left
}

test "a pinch that starts on two embers lays neither" {
  tab = open_game()
  (left, right) = (top_of(tab, -1, 0), top_of(tab, 1, 0))
  tab.finger_down(css("#island"), left.x, left.y)
  tab.finger_down(css("#island"), right.x, right.y, finger: 2)
  tab.finger_move(css("#island"), left.x - 100.0, left.y)
  tab.finger_move(css("#island"), right.x + 100.0, right.y, finger: 2)
  tab.finger_up()
  tab.finger_up(finger: 2)
  expect lava_left(tab) == "8 of 8"
}

test "no pinch changes the game, wherever it starts and whichever finger moves" {
  set_time_limit(2m)
  tab = open_small(lays([(1, 0), (2, 0), (-1, 0)]))
  game = save_of(tab)
  vent = top_of(tab, 0, 0)
  var rng = random.new(1)
  for _ in 0..20 {
    bearing = rng.float() * tau
    (right, down) = (bearing.cos(), bearing.sin())
    middle = vent.moved(60.0 * rng.float() - 30.0, 40.0 * rng.float() - 20.0)
    reach = 20.0 + 20.0 * rng.float()
    fingers = [(1, reach), (2, -reach)]
    for (finger, out) in fingers {
      tab.finger_down(css("#island"), middle.x + out * right, middle.y + out * down, finger: finger)
    }

    (mover, out) = fingers[rng.below(2)]
    goal = middle.moved(3.0 * out * right, 3.0 * out * down)
    tab.finger_move(css("#island"), goal.x, goal.y, finger: mover)
    for (finger, _) in fingers { tab.finger_up(finger: finger) }
    expect save_of(tab) == game
  }
}

test "a tap lays a tile, even if the finger shifts a little, and another lifts it" {
  tab = open_game()
  (middle, beside) = (top_of(tab, 1, 0), top_of(tab, 1, 0, right: 0.35))
  for left in ["7 of 8", "8 of 8"] {
    tab.finger_down(css("#island"), middle.x, middle.y)
    tab.finger_move(css("#island"), beside.x, beside.y)
    tab.finger_up()
    expect lava_left(tab) == left
  }
}

test "a right click neither lays nor lifts" {
  tab = open_game()
  pick(tab, [(1, 0)])
  for q in [2, 1] {
    point(tab, q, 0)
    tab.right_click(css("#island"))
    expect lava_left(tab) == "7 of 8"
  }
}

test "the sea turns to glowing rock, which goes dark, then pale with lichen, then green" {
  tab = open_game()
  sea = color_of(tab, 4, 0, right: 0.44)
  expect sea.b > sea.r + 100

  pour(tab, east)
  glow = color_of(tab, 4, 0, right: 0.44)
  expect glow.r > glow.b + 60
  wait(3s)
  rock = color_of(tab, 4, 0, right: 0.44)
  expect rock.a == 255 and max(rock.r, max(rock.g, rock.b)) < 90

  tab.click("Sleep")
  wait(3s)
  lichen = color_of(tab, 4, 0, right: 0.44)
  expect lichen.r >= lichen.g > 150

  tab.click("Sleep")
  tab.click("Sleep")
  wait(3s)
  ferns = color_of(tab, 4, 0, right: 0.44)
  expect ferns.g > ferns.r + 25 and ferns.g > ferns.b + 70
}

test "with reduced motion, a turn shows at once" {
  tab = open_game()
  tab.set_reduced_motion(true)
  pour(tab, east)
  expect color_of(tab, 4, 0, right: 0.44).r < 90
}

test "a drag that only grazes a forest leaves it standing" {
  tab = open_game()
  point(tab, -1, 1)
  tab.pointer_down()
  point(tab, -2, 1, right: 0.4)
  tab.pointer_up()
  expect words(tab, ".notes h2") == "Old forest" and lava_left(tab) == "7 of 8"
}

test "a drag along a ridge leaves the forest behind it standing" {
  tab = open_after(ridge_moves())
  drag(tab, :mouse, [top_of(tab, 0, -1), top_of(tab, -1, -1)])
  expect words(tab, ".advice, .gauge") == "Keep going, down to the sea. | 11 of 13 lava left"
}

test "a honeycreeper is painted over its tile for as long as it lives there" {
  set_time_limit(2m)

  // The lichen at (-1, 2) turns to ferns in the first turn, and (-1, 1) then has only three stages.
  tab = open_game()
  tab.set_reduced_motion(true)
  expect has_bird(tab, -1, 1)
  tab.click("Sleep")
  expect not has_bird(tab, -1, 1)
}

test "a drag that starts on the crater lays nothing behind the volcano" {
  tab = open_game()
  tab.resize(1280, 800)
  tab.point_at(css("#island"), 461.0, 273.0)
  tab.pointer_down()
  for (q, r) in east { point(tab, q, r) }
  tab.pointer_up()
  expect lava_left(tab) == "4 of 8" and tab.is_visible("174 once it hardens")
}

test "a click on the crater is on the vent, and neither lays nor lifts a tile behind it" {
  tab = open_game()
  tab.resize(1280, 800)
  crater = [Point(460.0, 274.0), Point(468.0, 270.0), Point(476.0, 274.0)]
  for pixel in crater {
    click_at(tab, pixel)
    expect lava_left(tab) == "8 of 8" and words(tab, ".notes h2") == "The vent"
    expect tab.is_disabled("Undo")
  }

  pick(tab, [(0, -1), (1, -1)])
  expect lava_left(tab) == "6 of 8"
  for pixel in crater {
    click_at(tab, pixel)
    expect lava_left(tab) == "6 of 8"
  }
}

test "wherever the volcano is painted, a mouse or a finger leaves the flow alone" {
  set_time_limit(2m)
  tab = open_game()
  (width, height) = each((1280, 800), (360, 640))
  tab.resize(width, height)
  summit = summit_pixels(tab)
  expect summit.size >= 15

  // Of the two tiles behind it, one could be lifted and the other laid.
  pick(tab, [(0, -1)])
  for i, pixel in summit {
    click_at(tab, pixel)
    expect words(tab, ".gauge, .notes h2") == "7 of 8 lava left | The vent"

    opposite = summit[summit.size - 1 - i]
    tab.finger_down(css("#island"), pixel.x, pixel.y)
    tab.finger_move(css("#island"), opposite.x, opposite.y)
    tab.finger_up()
    expect words(tab, ".gauge, .notes h2") == "7 of 8 lava left | The vent"
  }
}

// Finds the top of the volcano on the canvas itself. It looks the same on both charts, and the
// tiles behind it don't.
fn summit_pixels(tab: BrowserTab) -> List<Point> {
  vent = top_of(tab, 0, 0)
  step = top_of(tab, 0, 0, right: 0.09).x - vent.x
  var grid = List<Point>()
  for up in 3..=7 {
    for right in -3..=3 {
      grid.push(Point((vent.x + F64(right) * step).floor(), (vent.y - F64(up) * step).floor()))
    }
  }

  tab.set_reduced_motion(true)
  charts = ["Heights", "Ages"].map(chart => {
    tab.click(chart)
    wait(300ms)
    grid.map(pixel => tab.color_at(css("#island"), pixel.x, pixel.y))
  })

  tab.click("Island")
  var summit = List<Point>()
  for i, pixel in grid {
    if charts[0][i] == charts[1][i] { summit.push(pixel.moved(0.5, 0.5)) }
  }

  summit
}

test "lifting a forest tile leaves the run to the sea that a way round feeds" {
  tab = open_game()
  pick(tab, [(0, 1), (-1, 2), (-1, 3), (-1, 4), (-1, 1)])
  expect lava_left(tab) == "3 of 8"
  expect words(tab, ".advice strong") == "This buries 1 tile of old forest."
  pick(tab, [(0, 1)])
  expect lava_left(tab) == "4 of 8" and words(tab, ".advice strong") == ""
  tab.click("Let it harden")
  expect words(tab, ".total, .prize-land .tally, .prize-old_forest .tally")
    == "166 | Land × 41 | Old forest × 12"
}

test "a lift takes tiles that only feed each other" {
  tab = open_game()
  pick(tab, east + [(4, -1), (3, 0)])
  expect lava_left(tab) == "6 of 8"
}

test "a lift takes a tile that only lower lava still touches" {
  tab = open_game()
  pick(tab, [(1, 0), (2, 0), (0, 1), (1, 1), (1, 0)])
  expect lava_left(tab) == "6 of 8"
}

test "one Undo puts back all that a lift took" {
  tab = open_game()
  pour(tab, east)
  pick(tab, [(-1, 0), (-2, 0), (-3, 0), (-4, 0)])
  expect lava_left(tab) == "3 of 7"
  pick(tab, [(-1, 0)])
  expect lava_left(tab) == "7 of 7"
  tab.click("Undo")
  expect words(tab, ".timeline h2") == "Turn 2 of 14" and lava_left(tab) == "3 of 7"
  for q in -4..=-1 { expect is_molten(tab, q, 0) }
  tab.click("Undo")
  expect lava_left(tab) == "4 of 7"
}

test "Undo goes back through a lift after the turn's end and a reload" {
  tab = open_game()
  pour(tab, [(0, 1), (-1, 2), (-1, 3), (-1, 4), (-1, 1), (0, 1)])
  tab.reload()
  tab.click("Undo")
  expect words(tab, ".timeline h2") == "Turn 1 of 14" and lava_left(tab) == "4 of 8"
  tab.click("Undo")
  expect lava_left(tab) == "3 of 8" and is_molten(tab, 0, 1)
  expect words(tab, ".advice strong") == "This buries 1 tile of old forest."
  tab.click("Undo")
  expect lava_left(tab) == "4 of 8" and not is_molten(tab, -1, 1)
}

fn is_molten(tab: BrowserTab, q: Int, r: Int) -> Bool {
  point(tab, q, r)
  words(tab, ".notes h2") == "Lava"
}

// The style sheet gives this class its cursor.
fn is_hand_over(tab: BrowserTab, q: Int, r: Int) -> Bool {
  point(tab, q, r)
  tab.count(css("#island.can-pour")) == 1
}

test "the mouse is a hand just over a tile with embers, hollow or not" {
  set_time_limit(2m)
  tab = open_game()
  expect is_hand_over(tab, 1, 0) and not is_hand_over(tab, 2, 0) and not is_hand_over(tab, 0, 0)
  pick(tab, full_flow)
  expect is_hand_over(tab, 2, 1) and not is_hand_over(tab, 4, 1) and not is_hand_over(tab, 2, 0)
}

// What a click or a tap picks. drag.tests, lift.tests and move_last.tests have what a press can do
// to the flow, and interruptions.tests has all that cuts one short.
import test_tabs { BrowserTab, css, wait }
import ./player { click_at, lava_left, open_game, pick, point, top_of, words }

with test_tabs

test "a tap lays a tile, even if the finger shifts a little, and another lifts it" {
  tab = open_game()
  (middle, beside) = (top_of(tab, 1, 0), top_of(tab, 1, 0, right: 0.35))
  for left in ["7 of 8", "8 of 8"] {
    tab.finger_down(css("#island"), middle.x, middle.y)
    tab.finger_move(css("#island"), beside.x, beside.y)
    tab.finger_up()
    expect lava_left(tab) == left
  }
}

test "a right click neither lays nor lifts" {
  tab = open_game()
  pick(tab, [(1, 0)])
  for q in [2, 1] {
    point(tab, q, 0)
    tab.right_click(css("#island"))
    expect lava_left(tab) == "7 of 8"
  }
}

test "a click on the crater is on the vent, and neither lays nor lifts a tile behind it" {
  tab = open_game()
  tab.resize(1280, 800)
  crater = [Point(460.0, 274.0), Point(468.0, 270.0), Point(476.0, 274.0)]
  for pixel in crater {
    click_at(tab, pixel)
    expect lava_left(tab) == "8 of 8" and words(tab, ".notes h2") == "The vent"
    expect tab.is_disabled("Undo")
  }

  pick(tab, [(0, -1), (1, -1)])
  expect lava_left(tab) == "6 of 8"
  for pixel in crater {
    click_at(tab, pixel)
    expect lava_left(tab) == "6 of 8"
  }
}

test "wherever the volcano is painted, a mouse or a finger leaves the flow alone" {
  set_time_limit(2m)
  tab = open_game()
  (width, height) = each((1280, 800), (360, 640))
  tab.resize(width, height)
  summit = summit_pixels(tab)
  expect summit.size >= 15

  // Of the two tiles behind it, one could be lifted and the other laid.
  pick(tab, [(0, -1)])
  for i, pixel in summit {
    click_at(tab, pixel)
    expect words(tab, ".gauge, .notes h2") == "7 of 8 lava left | The vent"

    opposite = summit[summit.size - 1 - i]
    tab.finger_down(css("#island"), pixel.x, pixel.y)
    tab.finger_move(css("#island"), opposite.x, opposite.y)
    tab.finger_up()
    expect words(tab, ".gauge, .notes h2") == "7 of 8 lava left | The vent"
  }
}

// Finds the top of the volcano on the canvas itself. It looks the same on both charts, and the
// tiles behind it don't.
fn summit_pixels(tab: BrowserTab) -> List<Point> {
  vent = top_of(tab, 0, 0)
  step = top_of(tab, 0, 0, right: 0.09).x - vent.x
  var grid = List<Point>()
  for up in 3..=7 {
    for right in -3..=3 {
      grid.push(Point((vent.x + F64(right) * step).floor(), (vent.y - F64(up) * step).floor()))
    }
  }

  tab.set_reduced_motion(true)
  charts = ["Heights", "Ages"].map(chart => {
    tab.click(chart)
    wait(300ms)
    grid.map(pixel => tab.color_at(css("#island"), pixel.x, pixel.y))
  })

  tab.click("Island")
  var summit = List<Point>()
  for i, pixel in grid {
    if charts[0][i] == charts[1][i] { summit.push(pixel.moved(0.5, 0.5)) }
  }

  summit
}

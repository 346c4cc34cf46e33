import test_tabs { css }
import ./player { open_game }

test "on a phone, the island fills the width and the turn can end without scrolling"
    with test_tabs {
  tab = open_game()
  tab.resize(360, 640)
  expect not tab.overflows_horizontally(css("html"))
  expect tab.bounding_box(css("#island")).width == 360.0
  button = tab.bounding_box("Let it harden")
  expect button.y + button.height < 640.0
}

test "random clicks, keys and reloads don't break the page" with test_tabs {
  set_time_limit(2m)
  tab = open_game()
  tab.run_random_steps(60)
  expect tab.count(css("#island")) == 1
}

// What a move, an Undo or a new game ends. A held press is in interruptions.tests, and the Future
// view's slider is in future.tests.
import random { Rng }
import test_tabs { BrowserTab, css, wait }
import ./player {
  chosen_view, open_after, open_finished, open_game, open_small, pick, save_of, words,
}
import ./rules/samples { east, sleeps }

with test_tabs

test "a refusal outlasts keys that change nothing, and goes at a click on the vent" {
  tab = open_game()
  pick(tab, [(3, 0)])
  reason = "Lava has to get there from the vent. Follow the embers."
  expect words(tab, ".advice") == reason
  for (key, view) in [("2", "Heights"), ("h", "Heights"), ("ctrl+z", "Heights"), ("2", "Island")] {
    tab.press(key)
    expect words(tab, ".advice") == reason and chosen_view(tab) == view
  }

  pick(tab, [(0, 0)])
  expect words(tab, ".advice") == "Drag from the volcano to the sea, or pick the embers one by one."
  expect (save_of(tab) else `{"island":1,"moves":[]}`) == `{"island":1,"moves":[]}`
}

test "a refusal goes at a restart, even one that leaves the save as it was" {
  tab = open_after([])
  save = save_of(tab)
  pick(tab, [(3, 0)])
  expect words(tab, ".advice strong") == "Lava has to get there from the vent. Follow the embers."
  tab.click("New island")
  tab.click("Restart island 1")
  expect words(tab, ".advice strong") == "" and save_of(tab) == save
}

test "a refusal goes when another tab moves the game on" {
  set_time_limit(2m)
  (first, second) = (open_game(), open_game())
  pick(first, [(3, 0)])
  pick(second, east[..2])
  expect words(first, ".advice") == "Keep going, down to the sea."
}

test "watching ends with the ending that it began on" {
  tab = open_finished()
  tab.set_frame_rate(1)
  tab.click("Watch it grow")
  wait(3s)
  tab.click("Undo")
  tab.click("Sleep")
  wait(4s)
  expect words(tab, ".timeline h2, .total") == "After 14 turns | 142"
}

test "looking back ends when another tab plays the last turn again" {
  set_time_limit(2m)
  (first, second) = (open_finished(), open_game())
  first.type("Look back", "3")
  second.click("Undo")
  second.click("Sleep")
  expect words(first, ".timeline h2, .total") == "After 14 turns | 142"
}

// Does something that's on offer. The choices keep a game near its end, which has the most to show.
fn act(tab: BrowserTab, edit rng: Rng) {
  match (tab.count(css(".ending")) > 0, rng.below(5)) {
    (true, 0) => tab.type("Look back", "{rng.below(14)}")
    (true, 1 | 2) => tab.click("Watch it grow")
    (true, _) => tab.click("Undo")
    (false, 0) => pick(tab, [(1, 0)])
    (false, 1 | 2) => pick(tab, [(3, 0)])
    (false, _) => tab.click("Sleep")
  }
}

test "after any change to the game, each tab shows just what a new one would" {
  set_time_limit(3m)
  var rng = random.new(each(0..3))
  tabs = [open_small(sleeps(14)), open_small(sleeps(14))]
  fresh = open_small(sleeps(14))
  for tab in [tabs[0], tabs[1], fresh] { tab.set_frame_rate(1) }

  for _ in 0..20 {
    before = save_of(fresh)
    act(tabs[rng.below(2)], edit rng)
    if save_of(fresh) == before { continue }
    fresh.reload()
    wait(2s)
    shown = ".controls, .timeline, .score"
    for tab in tabs { expect words(tab, shown) == words(fresh, shown) }
  }
}

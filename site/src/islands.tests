import json
import test_tabs { BrowserTab, css }
import ./player { lava_left, open_game, pick, pour, save_of, store_moves, store_save, words }
import ./rules/journal { Journal, Move }
import ./rules/samples { east, index_of, lays, long_game, sleeps }

with test_tabs

test "a reload keeps the game, its half-laid flow and its Undo" {
  tab = open_game()
  pour(tab, east)
  pick(tab, [(-1, 0)])
  tab.reload()
  expect lava_left(tab) == "6 of 7" and words(tab, ".prize-land .tally") == "Land × 41"
  tab.click("Undo")
  tab.click("Undo")
  expect lava_left(tab) == "4 of 8"
}

test "a game that was saved before lifts were moves still opens" {
  tab = open_game()
  moves = `[{"lay":82},{"lay":83},{"lay":84},{"lay":85},"harden",{"lay":80}]`
  store_save(tab, `{"island":1,"moves":` + moves + `}`)
  tab.reload()
  expect words(tab, ".timeline h2, .prize-land .tally") == "Turn 2 of 14 | Land × 41"
  expect lava_left(tab) == "6 of 7"
}

// The scores were worked out from the island's first map and the moves, apart from this program.
test "a long saved game opens with the score that it had after each turn" {
  tab = open_game()
  tab.set_reduced_motion(true)
  store_save(tab, long_game)
  tab.reload()
  expect words(tab, ".ending h2, .ending p")
    == "Lichen shore: 300 points"
      + " | You made 65 tiles of new land, and spared 4 of the 12 tiles of old forest."
  for turn, total in [162, 172, 216, 205, 217, 232, 269, 231, 271, 289, 253, 278, 303, 308, 300] {
    tab.type("Look back", "{turn}")
    expect words(tab, ".total") == "{total}"
    expect tab.texts(css(".points")).sum(points => points.to_int() else panic("not a number"))
      == total
  }
}

test "two tabs play one game" {
  set_time_limit(2m)
  (first, second) = (open_game(), open_game())
  pick(first, east[..2])
  pick(second, east[2..])
  first.click("Let it harden")
  expect words(second, ".prize-land .tally") == "Land × 41"
}

test "a refusal goes when another tab moves the game on" {
  set_time_limit(2m)
  (first, second) = (open_game(), open_game())
  pick(first, [(3, 0)])
  pick(second, east[..2])
  expect words(first, ".advice") == "Keep going, down to the sea."
}

test "a move that crosses another tab's is added to it" {
  tab = open_game()
  store_moves(tab, sleeps(1), is_heard: false)
  pick(tab, [(1, 0)])
  expect lava_left(tab) == "6 of 7"
}

test "a lift, a turn's end and an Undo that cross another tab's move all start from that move" {
  tab = open_game()
  pick(tab, [(1, 0)])
  other = lays([(1, 0), (-1, 0)])
  store_moves(tab, other, is_heard: false)
  (deed, moves) = each(
    ("lift", other + [Move.lift(index_of(1, 0))]),
    ("Sleep", other + [Move.sleep]),
    ("Undo", lays([(1, 0)])),
  )
  if deed == "lift" { pick(tab, [(1, 0)]) } else { tab.click(deed) }
  expect save_of(tab) == json.encode(Journal { island: 1, moves })
}

test "a doctored or damaged save gains nothing" {
  tab = open_game()
  store_save(tab, each(`{"island":1,"moves":[{"lay":0},{"lay":999},"harden"]}`, "]["))
  tab.reload()
  expect lava_left(tab) == "8 of 8" and words(tab, ".prize-land .tally") == "Land × 40"
}

const damaged = `{"island":2027,"moves":[{"lay":8`
const notice = "Your saved game couldn't be read, so this is a new one."

fn open_damaged() -> BrowserTab {
  tab = open_game()
  tab.set_reduced_motion(true)
  expect not tab.is_visible(notice)
  store_save(tab, damaged)
  tab.reload()
  expect tab.is_visible(notice) and words(tab, ".island-number") == "Island 1"
  tab
}

test "a save that can't be read is announced until a move or a new island, and its text is kept" {
  tab = open_damaged()
  match each("lay", "sleep", "restart") {
    "lay" => pick(tab, [(1, 0)])
    "sleep" => tab.click("Sleep")
    else => {
      tab.click("New island")
      tab.click("Restart island 1")
    }
  }

  expect not tab.is_visible(notice) and tab.stored(:local, "journal.unread") == damaged
  tab.press("ctrl+z")
  tab.reload()
  expect not tab.is_visible(notice) and tab.stored(:local, "journal.unread") == damaged
}

test "the notice outlasts all that isn't a move" {
  tab = open_damaged()
  pick(tab, [(0, 0), (3, 0)])
  expect tab.is_visible(notice)
  for key in ["ctrl+z", "h", "2"] { tab.press(key) }
  tab.key_down("ctrl")
  tab.key_down("z")
  tab.key_repeat("z")
  tab.key_up("z")
  tab.key_up("ctrl")
  expect tab.is_visible(notice)
  tab.reload()
  expect tab.is_visible(notice) and save_of(tab) == damaged
}

test "the notice goes at a move that can't be saved, or one in another tab" {
  tab = open_damaged()
  if each(true, false) {
    tab.set_storage_full(true)
    pick(tab, [(1, 0)])
  } else {
    pick(open_game(), [(1, 0)])
  }

  expect lava_left(tab) == "7 of 8" and not tab.is_visible(notice)
  pick(tab, [(0, 0)])
  expect not tab.is_visible(notice)
  tab.click("Undo")
  expect lava_left(tab) == "8 of 8" and not tab.is_visible(notice)
}

test "the island stays where it is when the notice goes" {
  tab = open_damaged()
  tab.resize(each(360, 600, 1000), 640)
  box = tab.bounding_box(css("#island"))
  pick(tab, [(1, 0)])
  expect not tab.is_visible(notice) and tab.bounding_box(css("#island")) == box
}

test "a new island warns first, needs a number, and starts afresh" {
  set_time_limit(2m)
  tab = open_game()
  pour(tab, east)
  tab.click("New island")
  expect tab.is_visible("Your game on island 1 will be lost.")
  tab.click("Cancel")
  expect words(tab, ".timeline h2") == "Turn 2 of 14"

  tab.click("New island")
  for mistake in ["", "0", "100000", "Maui"] {
    tab.type("Island number", mistake)
    expect tab.is_disabled("Begin")
  }

  tab.type("Island number", "42")
  tab.click("Begin")
  expect words(tab, ".island-number, .timeline h2") == "Island 42 | Turn 1 of 14"
  tab.click("Sleep")
  tab.click("New island")
  tab.click("Restart island 42")
  expect words(tab, ".island-number, .timeline h2") == "Island 42 | Turn 1 of 14"
  expect tab.is_disabled("Undo")
}

test "Enter, pressed twice on New island, doesn't lose the game" {
  tab = open_game()
  pour(tab, east)
  tab.press_in("New island", "enter")
  tab.press("enter")
  expect words(tab, ".island-number, .timeline h2") == "Island 1 | Turn 2 of 14"
}

test "the keys can still begin an island, at once if there's no game to lose" {
  tab = open_game()
  tab.press_in("New island", "enter")
  expect tab.is_focused("Island number")
  tab.type("Island number", "42")
  tab.press("enter")
  tab.press("s")
  expect words(tab, ".island-number, .timeline h2") == "Island 42 | Turn 2 of 14"

  tab.press_in("New island", "enter")
  tab.type("Island number", "43")
  tab.press("enter")
  expect words(tab, ".island-number, .timeline h2") == "Island 43 | Turn 1 of 14"
}

test "the last island can be chosen, and that keeps the best score but not the last refusal" {
  tab = open_game()
  tab.store(:local, "best-score", "300")
  pick(tab, [(3, 0)])
  expect words(tab, ".advice") == "Lava has to get there from the vent. Follow the embers."
  tab.click("New island")
  tab.type("Island number", "99999")
  tab.click("Begin")
  expect words(tab, ".island-number, .best") == "Island 99999 | Best 300"
  expect words(tab, ".advice") == "Drag from the volcano to the sea, or pick the embers one by one."
}

test "the game can be played when nothing can be saved" {
  tab = open_game()
  tab.set_storage_full(true)
  pour(tab, east)
  expect lava_left(tab) == "7 of 7" and words(tab, ".prize-land .tally") == "Land × 41"
}

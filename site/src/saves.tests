// Saving, and opening a save that's old or damaged. Those are written out as a browser holds them.
import test_tabs { BrowserTab, css }
import ./player { lava_left, open_game, pick, pour, save_of, store_save, words }
import ./rules/samples { east, long_game }

with test_tabs

test "a reload keeps the game, its half-laid flow and its Undo" {
  tab = open_game()
  pour(tab, east)
  pick(tab, [(-1, 0)])
  tab.reload()
  expect lava_left(tab) == "6 of 7" and words(tab, ".prize-land .tally") == "Land × 41"
  tab.click("Undo")
  tab.click("Undo")
  expect lava_left(tab) == "4 of 8"
}

test "a game that was saved before lifts were moves still opens" {
  tab = open_game()
  moves = `[{"lay":82},{"lay":83},{"lay":84},{"lay":85},"harden",{"lay":80}]`
  store_save(tab, `{"island":1,"moves":` + moves + `}`)
  tab.reload()
  expect words(tab, ".timeline h2, .prize-land .tally") == "Turn 2 of 14 | Land × 41"
  expect lava_left(tab) == "6 of 7"
}

// The scores were worked out from the island's first map and the moves, apart from this program.
test "a long saved game opens with the score that it had after each turn" {
  tab = open_game()
  tab.set_reduced_motion(true)
  store_save(tab, long_game)
  tab.reload()
  expect words(tab, ".ending h2, .ending p")
    == "Lichen shore: 300 points"
      + " | You made 65 tiles of new land, and spared 4 of the 12 tiles of old forest."
  for turn, total in [162, 172, 216, 205, 217, 232, 269, 231, 271, 289, 253, 278, 303, 308, 300] {
    tab.type("Look back", "{turn}")
    expect words(tab, ".total") == "{total}"
    expect tab.texts(css(".points")).sum(points => points.to_int() else panic("not a number"))
      == total
  }
}

test "the game can be played when nothing can be saved" {
  tab = open_game()
  tab.set_storage_full(true)
  pour(tab, east)
  expect lava_left(tab) == "7 of 7" and words(tab, ".prize-land .tally") == "Land × 41"
}

test "a doctored or damaged save gains nothing" {
  tab = open_game()
  store_save(tab, each(`{"island":1,"moves":[{"lay":0},{"lay":999},"harden"]}`, "]["))
  tab.reload()
  expect lava_left(tab) == "8 of 8" and words(tab, ".prize-land .tally") == "Land × 40"
}

const damaged = `{"island":2027,"moves":[{"lay":8`
const notice = "Your saved game couldn't be read, so this is a new one."

fn open_damaged() -> BrowserTab {
  tab = open_game()
  tab.set_reduced_motion(true)
  expect not tab.is_visible(notice)
  store_save(tab, damaged)
  tab.reload()
  expect tab.is_visible(notice) and words(tab, ".island-number") == "Island 1"
  tab
}

test "a save that can't be read is announced until a move or a new island, and its text is kept" {
  tab = open_damaged()
  match each("lay", "sleep", "restart") {
    "lay" => pick(tab, [(1, 0)])
    "sleep" => tab.click("Sleep")
    else => {
      tab.click("New island")
      tab.click("Restart island 1")
    }
  }

  expect not tab.is_visible(notice) and tab.stored(:local, "journal.unread") == damaged
  tab.press("ctrl+z")
  tab.reload()
  expect not tab.is_visible(notice) and tab.stored(:local, "journal.unread") == damaged
}

test "the notice outlasts all that isn't a move" {
  tab = open_damaged()
  pick(tab, [(0, 0), (3, 0)])
  expect tab.is_visible(notice)
  for key in ["ctrl+z", "h", "2"] { tab.press(key) }
  tab.key_down("ctrl")
  tab.key_down("z")
  tab.key_repeat("z")
  tab.key_up("z")
  tab.key_up("ctrl")
  expect tab.is_visible(notice)
  tab.reload()
  expect tab.is_visible(notice) and save_of(tab) == damaged
}

test "the notice goes at a move that can't be saved, or one in another tab" {
  tab = open_damaged()
  if each(true, false) {
    tab.set_storage_full(true)
    pick(tab, [(1, 0)])
  } else {
    pick(open_game(), [(1, 0)])
  }

  expect lava_left(tab) == "7 of 8" and not tab.is_visible(notice)
  pick(tab, [(0, 0)])
  expect not tab.is_visible(notice)
  tab.click("Undo")
  expect lava_left(tab) == "8 of 8" and not tab.is_visible(notice)
}

test "the island stays where it is when the notice goes" {
  tab = open_damaged()
  tab.resize(each(360, 600, 1000), 640)
  box = tab.bounding_box(css("#island"))
  pick(tab, [(1, 0)])
  expect not tab.is_visible(notice) and tab.bounding_box(css("#island")) == box
}

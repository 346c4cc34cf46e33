import test_tabs
import ./player { lava_left, open_after, open_game, pick, words }
import ./rules/samples { east, full_flow, lays }

type FakeSpeaker { is_allowed: Bool = true }

FakeSpeaker is Speaker {
  fn is_allowed(self) -> Bool { @is_allowed }

  fn play(self, _tone: Tone) {}
}

test "muting outlasts a reload" with test_tabs {
  tab = open_game()
  expect tab.attribute("Mute", "aria-pressed") == "false"
  tab.click("Mute")
  tab.reload()
  expect tab.attribute("Mute", "aria-pressed") == "true"
}

test "lava sounds deeper as it runs down, and a refusal or Mute is silent"
    with test_tabs, Speaker = FakeSpeaker {} {
  tab = open_game()
  pick(tab, east + [(0, 3)])
  pitches = Speaker.play.calls.map(call => call.args.tone.to)
  expect pitches.size == 4 and every i in 1..4 { pitches[i] < pitches[i - 1] }
  tab.click("Mute")
  pick(tab, [(5, 0)])
  tab.click("Let it harden")
  expect Speaker.play.calls.size == 4
}

test "a tile that's moved sounds as one that's laid does" with test_tabs, Speaker = FakeSpeaker {} {
  tab = open_after(lays(full_flow[..6]))
  pick(tab, [(3, 1), (4, 1), (5, -2)])
  tones = Speaker.play.calls.map(call => call.args.tone)
  expect tones.size == 2 and tones[0] == tones[1]
}

// The browser would hold them all, and play them together once it may.
test "no tone is sent before the browser allows sound"
    with test_tabs, Speaker = FakeSpeaker { is_allowed: false } {
  tab = open_game()
  player.pour(tab, east)
  expect lava_left(tab) == "7 of 7" and Speaker.play.calls.size == 0
}

test "a lift and an Undo are silent, and a turn's end has a call for each honeycreeper"
    with test_tabs, Speaker = FakeSpeaker {} {
  tab = open_game()
  pick(tab, [(1, 0)])
  expect Speaker.play.calls.size == 1
  pick(tab, [(1, 0)])
  expect lava_left(tab) == "8 of 8"
  for key in ["ctrl+z", "h"] { tab.press(key) }
  expect lava_left(tab) == "7 of 8" and Speaker.play.calls.size == 1

  // The rumble falls, the chord's four tones hold their pitch, and a bird's call rises.
  for birds in [2, 1] {
    start = Speaker.play.calls.size
    tab.press("s")
    expect words(tab, ".prize-honeycreepers .tally") == "Honeycreepers × {birds}"
    tones = Speaker.play.calls[start..].map(call => call.args.tone)
    expect tones.size == 5 + birds and tones[0].to < tones[0].from
    expect tones[1..5].all(tone => tone.to == tone.from)
    expect tones[5..].all(tone => tone.to > tone.from)
  }
}

# Reviews

## 2027-01-08, after "Move the last tile with one press" (8f2fff1)

**No bug found.** Tiles are named (q, r), with the vent at (0, 0).

### What I tried

All of it was on the built site, in Chromium.

- Six whole games at random, on islands 1, 2, 7, 42, 2027 and 99999, by mouse and by finger, in all
  four views. That's some 1,800 steps, with lifts, Undos, reloads and 275 moves of the last tile. The
  save, the lava left, the score, "Heading for", each refusal and the count of tiles set back all
  agreed with a separate model of README.md's rules. It took only the first islands from the program.
- A last tile that other lava depends on, one that moves out of the sea, and the rims behind a ridge.
- Pinches, keys during a held press, Enter held on Undo and on Sleep, and a double press on "New
  island" and "Play again" in 17 sizes of window. None lost a game.
- Ten damaged or doctored saves, a damaged best score, full storage, and 14 odd island numbers.
- Going back to a page after another tab had played on, and watching a finished game grow.
- A save of 5,000 moves, on which a click took 0.2 seconds.

I didn't try other browsers, a real touch screen, or the sound. Long drags are left to the tests.

### For the owner to decide

README.md allows each of these, or doesn't say. One Undo takes back any of the first three.

1. **A mouse click that slips by one pixel can lay two tiles.** It takes an ember that's drawn near
   the middle of a ridge. The slip counts as a drag over the ridge, which is within the limit that
   README.md gives for drags. On island 1, at 1280 by 800, harden these four flows:
   - (-1, 0), (-2, 0), (-2, -1), (-2, -2), (-3, -2)
   - (-1, 0), (-2, 0), (-2, -1), (-3, -1), (-2, -2), (-3, -2)
   - (0, -1), (-1, -1), (-1, -2), (-2, -2), (-2, -3), (-3, -2)
   - (0, -1), (0, -2), (-1, -2), (-2, -2), (-3, -2), (-4, -1)

   Lay (0, -1), (-1, -1), (-1, -2), (-2, -2) and (-2, -3), and show Heights. Press the rightmost ember
   of (-3, -3), move one pixel down, and let go. (-3, -2) is laid too, which leaves 2 of 11 lava. A
   still click, or a finger with the same slip, lays only (-3, -3), and leaves 3. Should a slip that
   stays on the ember count as a click?
2. **A tap with two fingers picks the tile under the second.** In a new game on island 1, lay (1, 0)
   to (5, 0), (4, -1) and (3, 1). Put one finger on (-3, 0) and a second on (2, 1), and lift both
   without moving. The last tile moves to (2, 1). So a pinch that's given up can change the flow,
   though one that moves doesn't. A test expects this for a lift. Should a second finger do nothing?
3. **A press outlasts the end of a turn.** With that same flow, hold the mouse on (1, 0) as if to lift
   it, press H or S, and let go. (1, 0) is laid in turn 2. Should a turn's end call off a press?
4. **A crash loses recent moves, with no notice,** as README.md says. I slept three turns, waited 70
   seconds, slept three more and killed the browser. The save then had only the first three. You've
   already chosen to keep ordinary storage, so this only confirms the limit.
5. **Full storage is announced once.** After "Your changes couldn't be saved on this device." is
   dismissed, the next move goes unsaved with no new notice. Until then, at 1280 by 800, the notice
   covers Undo, Sleep and "Let it harden". Should it stay up, in a place of its own?

## 2027-01-08, a second look at the same code (905b87a)

**Four bugs found,** none of which loses a game or gives a wrong score. Each starts from a new game on
island 1, on the built site in Chromium.

### Bugs, worst first

1. **On a slow device, a quick drag round old forest lays lava on it.**
   - Input: a window of 390 by 844, at two pixels to a point, with the processor slowed four times
     (`Emulation.setCPUThrottlingRate`). Drag a finger from the vent through the middles of (0, -1),
     (-1, -1), (-1, -2), (0, -3) and (1, -4), evenly, in 0.3 seconds. Send a position every 8 ms, as a
     screen does, and don't wait for the page between them.
   - Right: those five tiles are laid. README.md says that a drag aims at a tile by passing within 0.3
     of a tile's width of its middle, and says to steer round a forest. No position that the browser
     recorded came within 0.5 of the middle of any old forest.
   - Seen: in 3 of 4 tries the forest on (0, -2) was laid, (-1, -2) was left out, and the advice said
     "This buries 1 tile of old forest." Slowed six times, a drag of 0.5 seconds did it in 3 of 4. A
     mouse at 1280 by 800 did it in 1 of 4, at four times and 0.3 seconds. A drag by (1, 0), (2, 0),
     (2, 1), (2, 2) and (1, 3) can likewise lay the forest on (1, 1), or stop short. It never happened
     at full speed, or in a drag of 0.7 seconds or more.
2. **The land vanishes when the browser restarts its graphics.**
   - Input: start Chromium with the canvas on its GPU process (`--use-gl=angle --use-angle=swiftshader
     --enable-unsafe-swiftshader --ignore-gpu-blocklist --enable-gpu-rasterization`). Lay (1, 0) to
     (4, 0), and send `Browser.crashGpuProcess`, which stands in for a graphics driver's reset.
   - Right: the island shows again once the browser has restored the canvas, as the sea does.
   - Seen, in both of two tries: ten seconds later the island is a flat white patch, with no rock,
     plants or volcano. The sea, the embers, the stream and the wildlife go on
     moving. The land comes back at the next move, but the guide's four pictures stay blank.
3. **In a high-contrast theme, the chosen view's button can't be read.**
   - Input: turn on forced colors (`forced-colors: active`), and look at the view buttons.
   - Right: the chosen one can be read, like the other three.
   - Seen: in the light theme it's white on white, border and all, so there's a gap in its place. In
     the dark theme it's black on nearly black.
4. **A press that ends on another tile moves the last tile, if the page scrolled under it.**
   - Input: at 800 by 600, lay (1, 0) to (5, 0), (4, -1) and (3, 1). Hold the mouse on (2, 1), turn
     the wheel 100 pixels down without moving the mouse, and let go, now 2.5 tiles' widths south of it.
   - Right: nothing moves. The ticket says that the press has to "end on the tile where it began".
   - Seen: the last tile moves to (2, 1).

### What else I tried

- Four whole games by keyboard alone, on islands 1, 3, 11 and 314, with lifts, Undos and 69 moves of
  the last tile, and then a look back at each turn. In 755 steps, the save, the score, "Heading for",
  the Future's slider and some 1,600 field notes and timetables all agreed with a separate model of
  README.md's rules. It took only the first islands from the program.
- 216 steered drags in real time, by mouse and by finger, which found only bug 1. Also a pen, and a
  drag that ends outside the window.
- The sound's level as the browser makes it. It didn't clip, and a muted turn was silent.
- Storage that's blocked, that's cleared from another tab, or that's full and then has room again,
  which saved all the moves that had waited. A tab that's frozen while another plays on.
- Keys with Caps Lock, with Ctrl, Alt or Shift, in a dialog, and after the focused button has gone.
  Windows from 320 to 3840 pixels wide, and text at twice its size.

I didn't try other browsers, a real phone or a screen reader.

### For the owner to decide

These follow on from the five above.

6. **A drag that's still held lays its flow again after H or Ctrl+Z.** This goes further than point 3.
   Drag from the vent to (4, 0), press H before letting go, and move the mouse one pixel. All four
   tiles are laid again in turn 2. After Ctrl+Z, the same slip lays the undone tile again. README.md
   allows it, since they were crossed in this drag. Should those keys end a drag, as a dialog does?
7. **In a window 900 to 930 pixels wide, the ending's Undo is where "Let it harden" then appears.** At
   920 by 800, sleep 13 turns, lay (1, 0) to (4, 0), and harden. Click Undo, and keep clicking there.
   The game ends and resumes by turns, and never goes further back. Should Undo keep its place?
8. **Mute lets a turn's chord and birds play out.** Press H and then Mute at once, and they still
   sound. README.md promises only that no tone is sent while muted. Should Mute stop them?
9. **On a phone with text at twice its size, the page scrolls sideways.** In a window of 390 pixels,
   in turn 12 of island 11, it's 553 wide. Should it fit?

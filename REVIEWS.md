# Reviews

## 2027-01-08, after "Move the last tile with one press" (8f2fff1)

**No bug found.** Tiles are named (q, r), with the vent at (0, 0).

### What I tried

All of it was on the built site, in Chromium.

- Six whole games at random, on islands 1, 2, 7, 42, 2027 and 99999, by mouse and by finger, in all
  four views. That's some 1,800 steps, with lifts, Undos, reloads and 275 moves of the last tile. The
  save, the lava left, the score, "Heading for", each refusal and the count of tiles set back all
  agreed with a separate model of README.md's rules. It took only the first islands from the program.
- A last tile that other lava depends on, one that moves out of the sea, and the rims behind a ridge.
- Pinches, keys during a held press, Enter held on Undo and on Sleep, and a double press on "New
  island" and "Play again" in 17 sizes of window. None lost a game.
- Ten damaged or doctored saves, a damaged best score, full storage, and 14 odd island numbers.
- Going back to a page after another tab had played on, and watching a finished game grow.
- A save of 5,000 moves, on which a click took 0.2 seconds.

I didn't try other browsers, a real touch screen, or the sound. Long drags are left to the tests.

### For the owner to decide

README.md allows each of these, or doesn't say. One Undo takes back any of the first three.

1. **A mouse click that slips by one pixel can lay two tiles.** It takes an ember that's drawn near
   the middle of a ridge. The slip counts as a drag over the ridge, which is within the limit that
   README.md gives for drags. On island 1, at 1280 by 800, harden these four flows:
   - (-1, 0), (-2, 0), (-2, -1), (-2, -2), (-3, -2)
   - (-1, 0), (-2, 0), (-2, -1), (-3, -1), (-2, -2), (-3, -2)
   - (0, -1), (-1, -1), (-1, -2), (-2, -2), (-2, -3), (-3, -2)
   - (0, -1), (0, -2), (-1, -2), (-2, -2), (-3, -2), (-4, -1)

   Lay (0, -1), (-1, -1), (-1, -2), (-2, -2) and (-2, -3), and show Heights. Press the rightmost ember
   of (-3, -3), move one pixel down, and let go. (-3, -2) is laid too, which leaves 2 of 11 lava. A
   still click, or a finger with the same slip, lays only (-3, -3), and leaves 3. Should a slip that
   stays on the ember count as a click?
2. **A tap with two fingers picks the tile under the second.** In a new game on island 1, lay (1, 0)
   to (5, 0), (4, -1) and (3, 1). Put one finger on (-3, 0) and a second on (2, 1), and lift both
   without moving. The last tile moves to (2, 1). So a pinch that's given up can change the flow,
   though one that moves doesn't. A test expects this for a lift. Should a second finger do nothing?
3. **A press outlasts the end of a turn.** With that same flow, hold the mouse on (1, 0) as if to lift
   it, press H or S, and let go. (1, 0) is laid in turn 2. Should a turn's end call off a press?
4. **A crash loses recent moves, with no notice,** as README.md says. I slept three turns, waited 70
   seconds, slept three more and killed the browser. The save then had only the first three. You've
   already chosen to keep ordinary storage, so this only confirms the limit.
5. **Full storage is announced once.** After "Your changes couldn't be saved on this device." is
   dismissed, the next move goes unsaved with no new notice. Until then, at 1280 by 800, the notice
   covers Undo, Sleep and "Let it harden". Should it stay up, in a place of its own?

# Green After the Lava

This is a game in a web page, drawn on a 2D canvas. You are a volcano, with 14 turns to leave a large
island that has many ages of growth side by side. The only way to gain land is to pour lava over some
of what's there, so spare the pockets of old forest: every tree has to come from them.

## Starting the game

You need Stet, and Node 22.15 or later. Run this in the project's folder, and open the address that
it prints.

    stet run --watch

## Your first turn

The first game is on island 1. The volcano stands in the middle, on a tile that's called the
**vent**. The orange dots round it are **embers**, which show where lava can go next. Under the
island, the page says "8 of 8 lava left" and "Heading for 140", which is the score that you'd finish
on if you never poured any.

1. A row of three dark, bare tiles runs from the volcano's right side down to the sea. Click the
   ember on the first of them. That tile turns to lava, and you have 7 left.
2. Click the second and the third, and then the shallow water just to the right of the third.
   The page now says "You've reached the sea. Spread further, or let it harden.", "4 of 8 lava left"
   and "Heading for 142 (+2)". So this flow is worth 2 points in the end.
3. Click **Let it harden**. The lava cools into bare rock, and its last tile is new coast, so the
   score's "Land × 40" becomes "Land × 41". Turn 2 begins, with "7 of 7 lava left".

You can also lay a flow in one stroke, by dragging from the volcano to the sea. **Undo** takes back
any move, and **Sleep** passes a turn while the plants grow. Press `?` for the help and the keys.

## The rules

### Lava

- A **flow** is the molten tiles of one turn. It starts at the vent, and each later tile touches an
  earlier one that's at least as high. So it can branch, but it never runs uphill. The sea counts as
  level, whatever its depth.
- A tile of land takes 1 lava, and the sea takes 1 to 3 by its depth.
- You can lay a tile if it isn't molten, the flow can run onto it, and there's enough lava left. Just
  those tiles have embers, one for each lava that they take. To **pick** a tile is to click it, tap
  it, or press Enter on it.
- Pick any molten tile but the vent to **lift** it. It takes with it just the tiles that lava can no
  longer reach from the vent.

### Moving the last tile

The **last tile** is the molten one that was laid or moved most recently, and is never the vent. Lift
it, and the one before it that's still molten takes its place.

- If only a lack of lava keeps the flow off a tile, picking that tile moves the last tile there. That
  has to free enough lava, and lava has to reach every molten tile afterward, the new one too. A tile
  that there's enough lava for is simply laid.
- The tile that it leaves is as it was before, and the rest of the flow stays put. It may move onto
  old forest, or out of the sea.
- Each tile that it can move to has **hollow embers**, one for each lava that it takes. While any
  show, the last tile has a dashed ring.
- If it can't move, nothing changes, and the advice line gives the first of these reasons that's
  true: it frees too little lava, it's the only way to that tile, or other lava depends on it. That
  last can only happen after a lift, and doesn't stop a move to a tile that feeds the same lava.

### The end of a turn

- A flow can harden once it has reached the sea. You can also sleep through any turn, which drops the
  flow. The next turn starts with only the vent molten, and lava that you didn't use is lost.
- A flow kills all that it covers, and nothing else. Old forest never comes back.
- It leaves bare rock. The sea becomes land of height 1, and any land but the crater rises by one
  step, so old channels become ridges that push you elsewhere. Nothing else makes land, and none is
  ever lost.
- A tile's **age** is exactly the turns since it was last covered. One that you've never covered
  counts on from the age that it began with.
- Plants come back in the order of this table. One arrives on spared land where it's next in order,
  if the rock is old enough and a parent that survived the flow is in range. A distance is the fewest
  steps from one tile to the other.

  | | Lichen | Ferns | Shrubs | Trees |
  |-|-|-|-|-|
  | Age of the rock, at least | 1 | 3 | 6 | 9 |
  | Tiles from a parent, at most | 4 | 3 | 2 | 1 |

- A tile keeps its earlier stages, and is a parent to each of them. Nothing grows in the crater.

### The score, and the end of the game

- The final island scores 2 for each tile of land, and 5 for each of old forest. A living tile with
  three stages on and around it has butterflies, for 2. With all four it has honeycreepers, for 6.
  Here each tile counts only as its latest stage, and old forest counts as trees.
- The rank to aim for shows only until the game is over. The best score is that of any game that
  you've finished, on any island.
- After the last turn, nothing more can be laid or hardened. You can look back, or watch the island
  grow, until the game next changes in any tab.

### Undo

- You can undo any move, one at a time, across turns and reloads.
- Each tile that's laid is one move, in a drag too. So is a lift, a move of the last tile, or the end
  of a turn. A pick that changes nothing is none.
- Holding Ctrl+Z stops at the start of a turn. To undo the end of one takes a fresh press, or the
  button.

### Presses and drags

These work in every view.

- The pointer is on whichever tile shows there, and never on one that's hidden behind it. So on the
  volcano it neither lays nor lifts. But a press picks an ember wherever it's drawn.
- A mouse lays its first tile at once. A finger lays it when it leaves that tile or the screen, so a
  pinch only zooms.
- To lift a tile or move the last one, a press has to end without leaving its tile, so a drag does
  neither. If hollow embers only appeared while the press was held, it moves nothing.
- A drag goes by every position that the browser recorded, and straight from each to the next. So
  the same path lays the same tiles, however slow the device is. The place where the pointer is let
  go counts as a position of the drag.
- A drag **aims** at a tile when it passes near its middle, within 0.3 of a tile's width. Passing
  over the tile's own ember counts too, except on old forest. Hollow embers don't count, and nor does
  an ember that's drawn on another tile or on the volcano, which needs a press of its own.
- If lava can't run onto that tile yet, the drag first lays the fewest tiles that would let it, which
  are its **way** there. They come only from tiles that the pointer has crossed in this drag, edges
  included, and are never old forest. A tie goes to the way that takes less lava, and then by the
  tiles' order on the map.
- If there's no such way, or too little lava for both the way and the tile, none of it is laid. The
  advice line says why that tile can't be laid, for the first tile so refused since the drag last
  laid one.

A press or a drag that's still held can be cut short.

- Opening a dialog ends it. If a finger was still on its first tile, that one is laid.
- Hardening, sleeping or undoing, in any tab, **calls it off**, and so does another tab's new game.
  It then lays, lifts and moves nothing more, not even a finger's first tile. Changing the view
  leaves it going, as does another tab's tile, an H that can't harden, or a Ctrl+Z that takes nothing
  back.
- A press that's still on its first tile is called off too, if a scroll leaves another tile under
  it. A drag that's under way goes on, over the tiles that scroll by.

### Views and field notes

- The views are Island, Heights, Ages and Future. Heights and Ages chart the island with a number on
  each tile of land, which is small and dim if either tile just in front is at least 4 steps higher.
- Picking a plant in the guide shows how far it can spread.
- Point at a tile, and the **field notes** say what it's waiting for. They count on no more turns
  than the game has left. When you look back, they're as they were when that turn began, so they
  don't know of the flow that came next.

### Looking ahead

The **outlook** is how the game would go if the flow hardened now, and the volcano then slept to the
end. If the flow can't harden yet, it's the outlook of sleeping now, so that flow buries nothing in
it. It follows every move and Undo, from any tab. Looking ahead is no move, and nothing about it is
saved.

- Until the game is over, every view gives the outlook's final score, as "Heading for". If the flow
  can harden, a figure such as "(+2)" says how that compares with sleeping now.
- **Future** (key 4) shows the outlook's plants, wildlife and score after the turn that "Look ahead"
  picks. The turn, the lava and the rank to aim for stay today's. When the game ends, Future gives
  way to Island, and Undo doesn't bring it back.
- The slider starts at 14, also after a reload or a new island. It keeps its turn until that's over,
  and then moves up to the current one. Undo doesn't move it back.
- You can go on playing there, since tiles stand at today's heights, with today's embers. Molten
  tiles show as lava until the flow can harden, and then show what will grow on them, in a glowing
  rim. The part of a rim that a higher tile hides is faint. Plants and the volcano's cone don't dim
  it.
- A tile is **set back** if the flow spares it, but at the turn shown it's at an earlier stage than
  if you slept now. Each has a violet outline and arrow, and a line counts them.
- The field notes there give a tile's name and age at the turn shown, and no height or wildlife. Then
  comes its **timetable**: each plant that it lacks today, or will lose to the flow, with the turn at
  whose end it arrives. The first that never arrives ends the list, with "the rock is too young" if
  that's still so after turn 14, and otherwise "no seed in time". Sea that stays sea, the vent, and
  spared trees and old forest keep their usual sentence.

### Islands and saves

- An island's number always gives the same island.
- The game is kept in your browser, as the island's number and the **journal**, which is the list of
  your moves.
- Beginning an island replaces your game for good. So if you've made a move, the dialog warns you and
  starts on Cancel.
- If the save can't be read, island 1 opens, and says "Your saved game couldn't be read, so this is a
  new one." That shows until the next move or new island, when the old text is kept under
  `journal.unread`.

## Limits

- Stet's pages are experimental, and the game has only been tried in Chromium.
- There's no Redo, so a move that you undo has to be made again by hand.
- A drag can't show just what you meant. It has only the positions that the browser recorded, so it
  cuts across any bend between two of them. It may lay a tile that you only clipped, or leave out one
  that you meant. It never looks for a way round, so a straight drag still stops at a rise, or at a
  forest that it only grazes. Steer round those, or pick the embers.
- A browser that keeps those positions from the page, as Chromium does over plain HTTP from another
  computer, gives it just one for each frame. So serve the site by HTTPS.
- A mouse click that slips on an ember that's drawn on a ridge may lay the ridge too.
- A still tap with two fingers may lift or move a tile, under the second.
- The game is in the browser's ordinary storage, so a browser's crash can lose the last minute of it.
- Full storage is announced only once.
- If another tab restarts the same island after one move or none, this tab can't tell that from Undo,
  so "Look ahead" keeps its turn.
- Undo may change its place when a finished game resumes.
- Mute lets a turn's sounds play out.
- With very large text, a phone's page scrolls sideways.

## What's proved, and what's only tested

The proofs are in site/src/rules/, and hold for any island and any moves. This is where they stop:

- They don't rule out a panic, which is an error that stops a move or a view partway. That an island
  has a vent is checked at run time, as is any index or sum that the compiler couldn't prove safe,
  and each panics if it fails.
- They take a new island as given, with its plants, its number of turns and the lava for each.
- Those about the journal are for moves that are added one at a time, as the page adds them.
- None is about the page: which move a press or a key makes, which tiles a drag crosses or aims at,
  what's saved, or what's shown.

### Lava and the last tile

| Proved | Where |
|-|-|
| Every flow connects to the vent and never runs uphill. None has a tile twice, or more lava than its turn brought. This holds for each past flow too, on the island as it stood then. | `Game`, `feeds` |
| A tile can be laid just when the rules above say, and the rules give embers to just those tiles. Land takes 1 lava, and the sea its depth. | `Game.lay`, `Game.ember_tiles`, `Game.lava_left` |
| Any molten tile but the vent can be lifted, and exactly the tiles that lava can still reach are left. | `Game.lift`, `after_lift` |
| The last tile is the one described above, and there is one whenever any tile but the vent is molten. | `Game.last_tile` |
| It can move just when the rules above say, and the rules give hollow embers to just those tiles. None of them can simply be laid. | `Game.move_last`, `Game.hollow_ember_tiles`, `after_move` |
| After that move, the new tile is molten and is the last tile, the old one is as it was, and no other changes. | `Game.move_last` |

The reason that's given for a refusal is **only tested**. For a last tile that can't move, it's
compared with a slow model, as is where that tile can go.

### Turns, growth and the score

| Proved | Where |
|-|-|
| A flow hardens if, and only if, it has reached the sea and the game isn't over. The next turn starts with only the vent molten, and only its own lava. | `Game.harden`, `Game.sleep` |
| A turn's end makes, raises and kills just what the rules above say. Land is never lost, and old forest never comes back. | `after_turn` |
| A plant arrives just where and when the rules above say. | `after_turn`, `is_due` |
| The ages and ranges are those in the table of plants, and a distance is the fewest steps. | tile.stet, hex.stet |
| Each tile's age is as described above. | `Game` |
| An island's score is as described above, both for each prize and in total. | `score.count`, `score.total` |

The score's forecast, the ranks and the best score are **only tested**.

### Undo, islands and saves

| Proved | Where |
|-|-|
| No move changes the island that you began with, the lava that each turn brings, or a turn that's over. Looking back gives the island as it really stood. | `Game`, `Game.tiles_after` |
| A move that the rules allow always changes the game, as the rows above say, and is added to the journal. One that they refuse changes neither. Replaying the journal gives the game with that move made, and one Undo puts both back exactly. | `make`, `add_writes_down`, `undo_takes_back` |
| The Undo that stops at the start of a turn takes back the latest move if that laid, lifted or moved a tile, and never if it ended a turn. | `Journal.undo_in_turn` |

These are **only tested**:

- A held Ctrl+Z uses that Undo for its repeats. One Undo puts a moved tile back after a reload, or in
  another tab.
- An island's number always gives the same island. Island 1 is written out in full, and all 99,999
  are held to one checksum. The gate works that out in native code, and
  `stet test --js site/src/rules/terrain.tests` does so as the page's JavaScript.
- An island has its first plants, and its first flow can spare the forest.
- A saved game opens as it was, which is tried with one whole game on island 2027, in the rules and
  on the page. Random journals, as in a doctored save, open without a panic.
- The game is saved, also from two tabs, and a damaged save gets its notice.
- Pressing Enter twice on any control doesn't lose the game.

### Presses and drags

| Proved | Where |
|-|-|
| Any way that's found for a drag runs from the flow to the tile that it aims at, never uphill, and there's lava for all of it. The tiles before that one were all crossed, and none is old forest. If a click could lay the tile, the way is that tile alone. | `way_to` |

These are **only tested**:

- A longer way is found whenever there is one, and has the fewest tiles. That, and whole drags on the
  page by mouse and by finger, are compared with a slow model.
- The same path lays the same tiles on a page that's too busy to listen, for 20 random paths. Two
  quick drags spare the forest with the processor slowed four and six times.
- The pointer never reaches through a tile, and a drag goes only by the tile that shows. All of an
  ember, hollow or not, picks its tile. A press on the volcano leaves the flow alone, where no ember
  is drawn over it.
- A click, a tap or Enter on hollow embers moves the last tile, and a drag, a pinch or an interrupted
  press doesn't.
- A pinch changes nothing, and a dialog ends a drag. A held press changes nothing once a turn has
  ended or a move is undone, by a key, a button or another tab. The same goes for another tab's new
  game, and for a scroll that has taken the press off its first tile.
- Presses, drags and keys do the same in Future as in Island.
- The buttons, the keys and the rest of the pointer do what they should.

How smooth a drag is has only been measured by hand, with `stet profile`.

### Looking ahead, and the field notes

| Proved | Where |
|-|-|
| The outlook comes true. Harden the flow, or sleep if it can't harden, and then only sleep: the island after every turn, and the final score, are just as it gave them. The same goes for the outlook of sleeping now, which a flow is compared with. | `comes_true` |
| The turn that the outlook gives for a plant is the first at whose end the tile has it. It gives no turn only if the plant doesn't arrive before the game ends. | `Outlook.arrival` |
| The tiles that are set back are just those described above, and each is counted once. | `Outlook.set_back` |

These are **only tested**:

- The field notes are right. That includes which plants a timetable lists, and the reason that ends
  it, which are compared with games that are played out.
- The page shows the right outlook, at the slider's turn, and the slider moves as it should.
- Looking ahead changes no game, save or best score. The compiler also checks that
  `looking.look_ahead` never reaches storage.

### The picture and the sound

Nothing here is proved. These are **only tested**:

- The page shows the right words and figures, as in the first turn above. The picture is checked at a
  few pixels, which include the hollow embers, the last tile's ring, and a rim behind a ridge.
- The charts give each tile of land its true height and age, faintly behind a ridge. The tests read
  the text that's sent to be painted, and measure four of the numbers on the canvas.
- The island and the guide's pictures come back by themselves, in every view, when Chromium's
  graphics are crashed.
- Each chosen button can be read, and stands out, in Chromium's two high-contrast themes.
- The view buttons and "Look ahead" cover no tile of a new island, in 70 sizes of window.
- Lava sounds deeper as it runs down, and a turn's end has its tones. No tone is sent while the page
  is muted, or before the browser allows sound.

What the browser makes of the tones, and the shapes of the digits on the charts, aren't checked at
all.

## The code

To check a change, run `stet prove` and then `stet test --scripts`, which needs Chromium. The same two
with `--thorough` are the gate that every change has to pass. `stet release` writes the finished site
to site/dist.

These are all in site/src/.

| Where | What it has |
|-|-|
| rules/ | The game and its proofs, with no vars or views. |
| play.stet | The saved game and its moves. The journal is played again through the rules after each change. |
| looking.stet | The turn and the tile that are being looked at, none of which is saved. |
| lens.stet | The choice of view. The code calls the player's view a **lens**, since a `view` in Stet is a part of the page. |
| changes.stet | The one place that notices a move, an Undo or a new game, and says what each ends. |
| stage.stet | The canvas and its painting loop. |
| pointer.stet, press.stet, drag.stet | The browser's pointer events, a press from its start to its end, and what a drag lays. |
| keys.stet | The keyboard. |
| paint/ | The picture, and which tile is at a point of it. lettering.stet is the port for the charts' numbers. |
| advice.stet, notes.stet | The words of the advice line and of the field notes. |
| sound.stet, speaker.stet | The sounds, and the port that plays them. |
| app.stet | The page, which arranges controls.stet, ending.stet, future.stet, scoreboard.stet, guide.stet, help.stet and islands.stet. |

A file's tests are beside it, under the same name. A rule that spans several files has tests of its
own, in lift.tests, move_last.tests, undo.tests, interruptions.tests, saves.tests and two_tabs.tests.
The tests share a player's hands and eyes in player.tests, and flows and games in
rules/samples.tests. referee.tests is the slow model of a drag. The scripts in test/ drive the built
site in Chromium, for what a page test can't do: slow the processor, crash the graphics, force the
colors, or see the mouse's shape.

The page uses Stet's look, icons, dialog and shortcuts, and leaves these parts:

- It leaves extra/undo, since Undo here drops the journal's last move, and so outlasts a reload.
- It leaves extra/zoomable, since a drag has to lay lava and can't also pan.
- It leaves widgets/range_slider, since that has two thumbs, and each slider here picks one turn.
- It leaves extra/data_table, since the score is a fixed list of four lines, with nothing to sort or
  filter.
- It leaves toasts and tooltips, since advice and field notes would cover the island. Each has its
  own place, as does the notice of a damaged save, which has to stay until the next move.

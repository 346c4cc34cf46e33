# Green After the Lava

A game in a web page, drawn on a 2D canvas. You are a volcano, with 14 turns to leave a large island
that has many ages of growth side by side. The only way to gain land is to pour lava over some of
what's there, so spare the pockets of old forest: every tree has to come from them.

It's written in Stet, whose pages are experimental, and it has only been tried in Chromium.

    stet run --watch       # serves it, and prints the address; needs Node 22.15 or later
    stet test --scripts    # the page tests and the scripts in test/ need Chromium
    stet prove
    stet release           # writes the site to site/dist

## How to play

- **Drag from the volcano to the sea,** or pick the embers one by one, and then **let it harden**.
  A tile of land takes 1 lava, and the sea takes 1 to 3 by its depth. Lava that you don't use is
  lost. You can also sleep through a turn.
- A finger lays its first tile when it leaves that tile or the screen, so a pinch only zooms.
- Pick a molten tile to lift it. It takes with it just the tiles that lava can no longer reach.
- When the lava runs short, pick hollow embers to move your last tile there.
- You can undo any move, one at a time, across turns and reloads. A lift is one move, and a pick
  that changes nothing is none. Holding Ctrl+Z stops at the start of a turn: to undo the end of one
  takes a fresh press, or the button.
- The pointer is on whichever tile shows there, and never on one that's hidden behind it. So on the
  volcano it neither lays nor lifts. But a press picks an ember wherever it's drawn.
- A flow leaves bare rock one step higher, so old channels become ridges that push you elsewhere.
- Plants come back in order. A tile keeps its earlier stages, and is a parent to each of them.
  Nothing grows in the crater.

  | | Lichen | Ferns | Shrubs | Trees |
  |-|-|-|-|-|
  | Age of the rock, at least | 1 | 3 | 6 | 9 |
  | Tiles from a parent, at most | 4 | 3 | 2 | 1 |

- The final island scores 2 for each tile of land, and 5 for each of old forest. A living tile with
  three stages on and around it has butterflies, for 2. With all four it has honeycreepers, for 6.
  Here each tile counts only as its latest stage, and old forest counts as trees.
- Point at a tile to see what it's waiting for. "Heights" and "Ages" chart the island, and picking a
  plant in the guide shows how far it can spread. Press `?` for the keys.
- On a chart, a number is small and dim if either tile just in front is at least 4 steps higher.
- The field notes count on no more turns than the game has left. When you look back, they're as they
  were when that turn began, so they don't know of the flow that came next.
- After the last turn you can look back, or watch the island grow, until the game next changes in
  any tab. The best score is that of any game that you've finished, on any island. The rank to aim
  for shows only until the game is over.

The game is kept in your browser. An island's number always gives the same island. Beginning one
replaces your game for good, so if you've made a move, the dialog warns you and starts on Cancel.

If the save can't be read, island 1 opens, and says "Your saved game couldn't be read, so this is a
new one." That shows until the next move or new island, when the old text is kept under
`journal.unread`.

**Limits:**

- There's no Redo, so a move that you undo has to be made again by hand.
- The game is in the browser's ordinary storage, so a browser's crash can lose the last minute of it.
- A mouse click that slips on an ember that's drawn on a ridge may lay the ridge too.
- A still tap with two fingers may lift or move a tile, under the second.
- Full storage is announced only once.
- Undo may change its place when a finished game resumes.
- Mute lets a turn's sounds play out.
- With very large text, a phone's page scrolls sideways.

### Moving the last tile

The **last tile** is the molten one that was laid or moved most recently, and is never the vent.
Lift it, and the one before it that's still molten takes its place.

- If only a lack of lava keeps the flow off a tile, picking that tile moves the last tile there. That
  has to free enough lava, and lava has to reach every molten tile afterward. The tile that it leaves
  is as it was before, and the rest of the flow stays put. It may move onto old forest, or out of the
  sea. A tile that there's enough lava for is simply laid.
- Each tile that it can move to has **hollow embers**, one for each lava that it takes. While any
  show, the last tile has a dashed ring.
- A click, a tap or Enter does it, in every view, and it's one move. As with a lift, the press has to
  end without leaving its tile. If the hollow embers only appeared while it was held, it moves nothing.
- If it can't move, nothing changes, and the advice line gives the first of these reasons that's
  true: it frees too little lava, it's the only way to that tile, or other lava depends on it. That
  last can only happen after a lift, and doesn't stop a move to a tile that feeds the same lava.
- A drag never moves it, and doesn't aim at hollow embers.

### Looking ahead

The **outlook** is how the game would go if the flow hardened now, and the volcano then slept to the
end. If the flow can't harden yet, it's the outlook of sleeping now. It follows every move and Undo,
from any tab. Looking ahead is no move, and nothing about it is saved.

- Until the game is over, every view gives the outlook's final score, as in "Heading for 140". If the
  flow can harden, "(+2)" says how that compares with sleeping now.
- **Future** (key 4) shows the outlook's plants, wildlife and score after the turn that "Look ahead"
  picks. The turn, the lava and the rank to aim for stay today's. When the game ends, Future gives
  way to Island, and Undo doesn't bring it back.
- The slider starts at 14, also after a reload or a new island. It keeps its turn until that's over,
  and then moves up to the current one. Undo doesn't move it back. If another tab restarts the same
  island after one move or none, this tab can't tell that from Undo, and keeps its turn.
- You can go on playing there, since tiles stand at today's heights, with today's embers. Molten
  tiles show as lava until the flow can harden, and then show what will grow on them, in a glowing
  rim. The part of a rim that a higher tile hides is faint. Plants and the volcano's cone don't dim
  it.
- A tile is **set back** if the flow spares it, but at the turn shown it's at an earlier stage than
  if you slept now. Each has a violet outline and arrow, and a line counts them.
- The field notes give a tile's name and age at the turn shown, and no height or wildlife. Then comes
  its **timetable**: each plant that it lacks today, or will lose to the flow, with the turn at whose
  end it arrives. The first that never arrives ends the list, with "the rock is too young" if that's
  still so after turn 14, and otherwise "no seed in time". Sea that stays sea, the vent, and spared
  trees and old forest keep their usual sentence.
- A flow that can't harden yet buries nothing in the outlook, so the notes on its tiles are those of
  sleeping now.

### What a drag lays

- A drag goes by every position that the browser recorded, and straight from each to the next. So
  the same path lays the same tiles, however slow the device is. The place where the pointer is let
  go counts as a position of the drag.
- A drag **aims** at a tile when it passes near its middle, within 0.3 of a tile's width. Passing
  over the tile's own ember counts too, except on old forest.
- If lava can't run onto that tile yet, the drag first lays the **fewest tiles** that would let it.
  They come only from tiles that the pointer has crossed in this drag, edges included, and are never
  old forest. A tie goes to the way that takes less lava, and then by the tiles' order on the map.
  Each tile laid is a move of its own.
- If there's no such way, or too little lava for both the way and the tile, none of it is laid. The
  advice line says why that tile can't be laid, for the first tile so refused since the drag last
  laid one.
- A drag goes only by the tile that shows. An ember that's drawn on another tile, or on the volcano,
  needs a press of its own.
- Opening a dialog ends a drag. If a finger was still on its first tile, that one is laid.
- Hardening, sleeping or undoing, in any tab, calls off a press or a drag that's held. It then lays,
  lifts and moves nothing more, not even a finger's first tile. Changing the view leaves it going, as
  does an H that can't harden, or a Ctrl+Z that takes nothing back. Another tab's new game calls it
  off too.
- A press that's still on its first tile is called off too, if a scroll leaves another tile under
  it. A drag that's under way goes on, over the tiles that scroll by.

**The limit of this rule** is that a drag can't show just what you meant. It has only the positions
that the browser recorded, so it cuts across any bend between two of them. It may lay a tile that you
only clipped, or leave out one that you meant. It never looks for a way round, so a straight drag
still stops at a rise, or at a forest that it only grazes. Steer round those, or pick the embers.

A browser that keeps those positions from the page, as Chromium does over plain HTTP from another
computer, gives it just one for each frame. So serve the site by HTTPS.

## The rules that it keeps

These are **proved**, for any island and any moves, in site/src/rules/. The **journal** is the list
of your moves, which is all that's saved of a game besides its island's number.

| Rule | Where |
|-|-|
| Lava never runs uphill, and every flow connects to the vent. A flow starts there, and each later tile touches an earlier one that's at least as high. The sea counts as level, whatever its depth. No flow has a tile twice, or more lava than its turn brought. All this holds for each past flow too, on the island as it stood then. | `Game`, `feeds` |
| A tile can be laid if, and only if, it isn't molten, the flow can run onto it, and there's enough lava left. The rules give embers to just those tiles. Land takes 1 lava, and the sea its depth. | `Game.lay`, `Game.ember_tiles`, `Game.lava_left` |
| Any way that's found for a drag runs from the flow to the tile that it aims at, never uphill, and there's lava for all of it. The tiles before that one were all crossed, and none is old forest. If a click could lay the tile, the way is that tile alone. Finding a longer way is only tested. | `way_to` |
| Any molten tile but the vent can be lifted. The flow is then exactly the remaining tiles that lava can reach from the vent without running uphill. | `Game.lift`, `after_lift` |
| The last tile is the molten one that lava was put on most recently. It's never the vent, and there is one whenever any other tile is molten. | `Game.last_tile` |
| The last tile can move to another if, and only if, three things hold: only a lack of lava keeps the flow off that tile, the move frees enough, and lava then reaches every molten tile, the new one too. The rules give hollow embers to just those tiles, and none of them can simply be laid. | `Game.move_last`, `Game.hollow_ember_tiles`, `after_move` |
| After that move, the new tile is molten, and is the last tile. The one that it left is as it was before, and no other tile changes. | `Game.move_last` |
| A flow hardens if, and only if, it has reached the sea and the game isn't over. The next turn starts with only the vent molten, and only its own lava. | `Game.harden`, `Game.sleep` |
| Land is never lost, and only lava makes more. It makes land of height 1 from the sea, and raises any land but the crater by one step. Lava kills all that it covers, and nothing else. Old forest never comes back. | `after_turn` |
| When a turn ends, a plant arrives just where it's next in order, on spared land outside the crater, if the rock is old enough and a parent that survived the flow is in range. | `after_turn`, `is_due` |
| The ages and ranges are those in the table above, and a distance is the fewest steps from one tile to the other. | tile.stet, hex.stet |
| Each tile's age is exactly the turns since it was last covered. One that you've never covered counts on from the age that it began with. | `Game` |
| No move changes the island that you began with, the lava that each turn brings, or a turn that's over. Looking back gives the island as it really stood. | `Game`, `Game.tiles_after` |
| A move that the rules allow always changes the game, as the rows above say, and is added to the journal. One that they refuse changes neither. Replaying the journal gives the game with that move made, and one Undo puts both back exactly. | `make`, `add_writes_down`, `undo_takes_back` |
| The Undo that stops at the start of a turn takes back the latest move if that laid, lifted or moved a tile, and never if it ended a turn. That a held Ctrl+Z uses this Undo for its repeats is only tested. | `Journal.undo_in_turn` |
| An island's score is as described above, both for each prize and in total. | `score.count`, `score.total` |
| The outlook comes true. Harden the flow, or sleep if it can't harden, and then only sleep: the island after every turn, and the final score, are just as it gave them. The same goes for the outlook of sleeping now, which a flow is compared with. | `comes_true` |
| The turn that the outlook gives for a plant is the first at whose end the tile has it. It gives no turn only if the plant doesn't arrive before the game ends. | `Outlook.arrival` |
| A tile is set back if, and only if, the flow spares it, but it's at an earlier stage than in the outlook that the flow is compared with. Each is counted once. | `Outlook.set_back` |

**Where the proofs stop:**

- They don't rule out a panic, which is an error that stops a move or a view partway.
- They take a new island as given, with its plants, its number of turns and the lava for each.
- Those about the journal are for moves that are added one at a time, as the page adds them.
- None is about the page: which move a press or a key makes, which tiles a drag crosses or aims
  at, what's saved, or what's shown.

These are **only tested**:

- That an island's number always gives the same island. Island 1 is written out in full, and all
  99,999 are held to one checksum. The gate works that out in native code, and
  `stet test --js site/src/rules/terrain.tests` does so as the page's JavaScript.
- That a saved game opens as it was, by one whole game on island 2027, in the rules and on the page.
  Random journals, as in a doctored save, open without a panic.
- An island's first plants, and that its first flow can spare the forest.
- The reason that's given for a refusal. For a last tile that can't move, that's compared with a slow
  model, as is where it can go.
- That a click, a tap or Enter on hollow embers moves the last tile, and that a drag, a pinch or an
  interrupted press doesn't. That one Undo puts it back after a reload, or in another tab.
- That a drag's way is found whenever there is one, and has the fewest tiles. That, and whole drags
  on the page by mouse and by finger, are compared with a slow model.
- That the same path lays the same tiles on a page that's too busy to listen, for 20 random paths,
  and that two quick drags spare the forest with the processor slowed four and six times.
- That a drag goes only by the tile that shows, and that a dialog ends it.
- That a held press changes nothing once a turn has ended or a move is undone, by a key, a button or
  another tab, or once a scroll has taken it off its first tile.
- The score's forecast, the ranks, the best score and the field notes. That includes which plants a
  timetable lists, and the reason that ends it, which are compared with games that are played out.
- That the page shows the right outlook, at the slider's turn, and how the slider moves.
- That looking ahead changes no game, save or best score. The compiler also checks that
  `looking.look_ahead` never reaches storage.
- That presses, drags and keys do the same in Future as in Island.
- That a press on the volcano leaves the flow alone, where no ember is drawn over it. That the
  pointer never reaches through a tile, and that all of an ember, hollow or not, picks its tile.
- Saving, also from two tabs, the notice of a damaged save, the buttons, the rest of the pointer, the
  keys and what the page shows. The picture is checked at a few pixels.
- That the charts give each tile of land its true height and age, faintly behind a ridge. The tests
  read the text that's sent to be painted, and measure four of the numbers on the canvas.
- That the hollow embers and the last tile's ring are painted, and that a rim is faint behind a
  ridge, each at a few pixels.
- That the island and the guide's pictures come back by themselves, in every view, when Chromium's
  graphics are crashed.
- That each chosen button can be read, and stands out, in Chromium's two high-contrast themes.
- That the view buttons and "Look ahead" cover no tile of a new island, in 70 sizes of window.
- That a pinch changes nothing, and that Enter twice on any control doesn't lose the game.
- That lava sounds deeper as it runs down, and that no tone is sent while the page is muted, or
  before the browser allows sound.

These are **checked at run time**, and panic if they fail: that an island has a vent, and any index
or sum that the compiler couldn't prove safe.

What the browser makes of the tones, and the shapes of the digits on the charts, aren't checked at
all. How smooth a drag is has only been measured by hand, with `stet profile`.

## The code

In site/src/, rules/ has the game, with no vars or views, and paint/ has the picture. play.stet has
the state: a journal of moves, which is played again through the rules after each change. speaker.stet
is the port for sound, paint/lettering.stet is the one for the charts' numbers, and each of the other
files is one part of the page. The scripts in test/ drive the built site in Chromium, for what a page
test can't do: slow the processor, crash the graphics, or force the colors.

It uses Stet's look, icons, dialog and shortcuts, and leaves these parts:

- extra/undo, since Undo here drops the journal's last move, and so outlasts a reload.
- extra/zoomable, since a drag has to lay lava and can't also pan.
- widgets/range_slider, since it has two thumbs, and each slider here picks one turn.
- extra/data_table, since the score is a fixed list of four lines, with nothing to sort or filter.
- Toasts and tooltips, since advice and field notes would cover the island. Each has its own place,
  as does the notice of a damaged save, which has to stay until the next move.

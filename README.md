# Green After the Lava

A game in a web page, drawn on a 2D canvas. You are a volcano, with 14 turns to leave a large island
that has many ages of growth side by side. The only way to gain land is to pour lava over some of
what's there, so spare the pockets of old forest: every tree has to come from them.

It's written in Stet, whose pages are experimental, and it has only been tried in Chromium.

    stet run --watch    # serves it, and prints the address; needs Node 22.15 or later
    stet test           # the page tests need Chromium
    stet prove
    stet release        # writes the site to site/dist

## How to play

- **Drag from the volcano to the sea,** or pick the embers one by one, and then **let it harden**.
  A tile of land takes 1 lava, and the sea takes 1 to 3 by its depth. Lava that you don't use is
  lost. You can also sleep through a turn.
- Pick a molten tile to lift it. It takes with it just the tiles that lava can no longer reach.
- You can undo any move, one at a time, across turns and reloads. A lift is one move, and a pick
  that changes nothing is none.
- Wherever the volcano shows, the pointer is on the vent, and neither lays nor lifts. An ember can be
  picked wherever it's drawn, even over the volcano.
- A flow leaves bare rock one step higher, so old channels become ridges that push you elsewhere.
- Plants come back in order. A tile keeps its earlier stages, and is a parent to each of them.
  Nothing grows in the crater.

  | | Lichen | Ferns | Shrubs | Trees |
  |-|-|-|-|-|
  | Age of the rock, at least | 1 | 3 | 6 | 9 |
  | Tiles from a parent, at most | 4 | 3 | 2 | 1 |

- The final island scores 2 for each tile of land, and 5 for each of old forest. A living tile with
  three stages on and around it has butterflies, for 2. With all four it has honeycreepers, for 6.
- Point at a tile to see what it's waiting for. "Heights" and "Ages" chart the island, and picking a
  plant in the guide shows how far it can spread. Press `?` for the keys.

The game is kept in your browser. An island's number always gives the same island.

## The rules that it keeps

These are **proved**, for any island and any moves, in site/src/rules/. A proof covers the calls
that return, so it doesn't rule out a panic.

| Rule | Where |
|-|-|
| Lava never runs uphill, and every flow connects to the vent. A flow starts there, and each later tile touches an earlier one that's at least as high. The sea counts as level, whatever its depth. | `Game`, `feeds` |
| Any molten tile but the vent can be lifted. The flow is then exactly the remaining tiles that lava can reach from the vent without running uphill. | `Game.lift`, `after_lift` |
| Once a move is in the journal, one Undo gives the journal and the game exactly as they were before it. | `undo_takes_back` |
| A flow hardens if, and only if, it has reached the sea and the game isn't over. | `Game.harden` |
| When a turn ends, a plant arrives only where it's next in order, the rock is old enough, and a parent that survived the flow is in range. Outside the crater, it always does arrive there. | `after_turn` |
| Each tile's age is exactly the turns since it was last covered. One that you've never covered counts on from the age that it began with. | `Game` |
| Land is never lost, and only lava makes more. Lava kills all that it covers, and nothing else. Old forest never comes back. | `after_turn` |

These are **only tested**:

- The ages and ranges in the table above, distances of more than one tile, what a tile costs in
  lava, and how much a flow raises it.
- How an island is made, with its first plants, and that its first flow can spare the forest.
- The score, its forecast, the ranks and the field notes.
- That a move gets into the journal just when it changes the game.
- That a press on the volcano never changes the flow, and that all of an ember picks its tile.
- Saving, the buttons, the rest of the pointer, the keys and what the page shows. The picture is
  checked at a few pixels.

What the sounds are like isn't checked at all.

## The code

In site/src/, rules/ has the game, with no vars or views, and paint/ has the picture. play.stet has
the state: a journal of moves, which is played again through the rules after each change. Each of the
other files is one part of the page.

It uses Stet's look, icons, dialog and shortcuts, and leaves these parts:

- extra/undo, since Undo here drops the journal's last move, and so outlasts a reload.
- extra/zoomable, since a drag has to lay lava and can't also pan.
- extra/data_table, since the score is a fixed list of four lines, with nothing to sort or filter.
- Toasts and tooltips, since advice and field notes would cover the island. Each has its own place.

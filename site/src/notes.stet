// What the field notes say about a tile.
import ./rules/growth
import ./rules/score
import ./rules/tile { Cover, Tile }
import ./rules/turn

pub data Note { title: Text, facts: Text, outlook: Text }

table water_name(depth: Int) -> Str {
  1    => "Shallows"
  2    => "Open water"
  else => "Deep water"
}

pub fn describe(tiles: [Tile], flow: [Int], index: Int, turns_left: Int) -> Note {
  tile = tiles[index]
  height = "Height {tile.height()}"
  if tile.is_vent() {
    return Note { title: "The vent", facts: height, outlook: "Every flow starts here." }
  }

  if flow.has(index) {
    return Note {
      title: "Lava",
      facts: height,
      outlook: "It will harden into bare rock, one step higher.",
    }
  }

  if tile.is_sea() {
    return Note {
      title: water_name(tile.cost()),
      facts: "Depth {tile.cost()}",
      outlook: "It takes {tile.cost()} lava to make land here.",
    }
  }

  Note {
    title: tile.cover.label,
    facts: "{height} · {tile.age.with_noun("turn", "turns")} old",
    outlook: prospects(turn.survivors(tiles, flow), tile, turns_left) + residents(tiles, tile),
  }
}

// What comes next on this tile, or what's holding it back.
fn prospects(survivors: [Tile], tile: Tile, turns_left: Int) -> Text {
  if tile.cover == :old_forest { return "It seeds every plant, and can never be replaced." }
  plant = growth.next_plant(tile) else return "They're fully grown, and seed every plant."
  source = growth.nearest_source(survivors, plant, tile.place)
    else return "Nothing is left on the island to seed {plant.name}."

  if turns_left == 0 { return "The game ended before {plant.name} could arrive." }
  turns = plant.min_age - tile.age
  if turns > turns_left { return "The game will end before {plant.name} can arrive." }

  distance = source.place.distance(tile.place)
  if distance > plant.range {
    return "{plant.label} can't get here yet. The nearest parent is {distance} tiles away."
  }

  if turns > 1 {
    "The rock will be ready for {plant.name} in {turns} turns."
  } else {
    "{plant.label} will arrive in 1 turn."
  }
}

fn residents(tiles: [Tile], tile: Tile) -> Text {
  wildlife = score.wildlife(tiles, tile) else return ""
  " {wildlife.label} live here."
}

// What the field notes say about a tile.
import ./rules/growth
import ./rules/outlook { Outlook }
import ./rules/score
import ./rules/tile { Cover, Tile, plants }
import ./rules/turn

pub data Note { title: Text, facts: Text, sentence: Text }

table water_name(depth: Int) -> Str {
  1    => "Shallows"
  2    => "Open water"
  else => "Deep water"
}

pub fn describe(tiles: [Tile], flow: [Int], index: Int, turns_left: Int) -> Note {
  tile = tiles[index]
  height = "Height {tile.height()}"
  if tile.is_vent() {
    return Note { title: "The vent", facts: height, sentence: "Every flow starts here." }
  }

  if flow.has(index) {
    return Note {
      title: "Lava",
      facts: height,
      sentence: "It will harden into bare rock, one step higher.",
    }
  }

  if tile.is_sea() {
    return Note {
      title: water_name(tile.cost()),
      facts: "Depth {tile.cost()}",
      sentence: "It takes {tile.cost()} lava to make land here.",
    }
  }

  Note {
    title: tile.cover.label,
    facts: "{height} · {age_of(tile)}",
    sentence: prospects(turn.survivors(tiles, flow), tile, turns_left) + residents(tiles, tile),
  }
}

fn age_of(tile: Tile) -> Text { "{tile.age.with_noun("turn", "turns")} old" }

// The notes in the Future view, which shows the island after `shown_turn`.
pub fn foretell(today: [Tile], ahead: Outlook, index: Int, shown_turn: Int) -> Note {
  tile = ahead.after(shown_turn)[index]
  if tile.is_vent() or tile.is_sea() { return describe(today, [], index, 0) }
  kept = if ahead.covered.has(index) { Cover.bare } else { today[index].cover }
  missing = plants.filter(plant => plant.stage > kept.stage)
  Note {
    title: tile.cover.label,
    facts: age_of(tile),
    sentence: if missing.is_empty() {
      about_forest(kept)
    } else {
      timetable(ahead, index, missing)
    },
  }
}

// When each of these plants arrives, up to the first that never does.
fn timetable(ahead: Outlook, index: Int, missing: [Cover]) -> Text {
  var lines = List<Text>()
  for plant in missing {
    if ahead.arrival(index, plant) is some(arrival) {
      lines.push("{plant.label} in turn {arrival}.")
      continue
    }

    is_too_young = ahead.after(ahead.last_turn())[index].age < plant.min_age
    reason = if is_too_young { "the rock is too young" } else { "no seed in time" }
    lines.push("No {plant.name}: {reason}.")
    break
  }

  lines.join(" ")
}

table about_forest(cover: Cover) -> Str {
  :old_forest => "It seeds every plant, and can never be replaced."
  else        => "They're fully grown, and seed every plant."
}

// What comes next on this tile, or what's holding it back.
fn prospects(survivors: [Tile], tile: Tile, turns_left: Int) -> Text {
  plant = growth.next_plant(tile) else return about_forest(tile.cover)
  source = growth.nearest_source(survivors, plant, tile.place)
    else return "Nothing is left on the island to seed {plant.name}."

  if turns_left == 0 { return "The game ended before {plant.name} could arrive." }
  turns = plant.min_age - tile.age
  if turns > turns_left { return "The game will end before {plant.name} can arrive." }

  distance = source.place.distance(tile.place)
  if distance > plant.range {
    return "{plant.label} can't get here yet. The nearest parent is {distance} tiles away."
  }

  if turns > 1 {
    "The rock will be ready for {plant.name} in {turns} turns."
  } else {
    "{plant.label} will arrive in 1 turn."
  }
}

fn residents(tiles: [Tile], tile: Tile) -> Text {
  wildlife = score.wildlife(tiles, tile) else return ""
  " {wildlife.label} live here."
}

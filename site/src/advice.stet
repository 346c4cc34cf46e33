// The line that tells the player how the flow stands, and what to do next.
import ./rules/flow { Obstacle }
import ./rules/game { Game }

pub table explain(obstacle: Obstacle) -> Str {
  :off_the_map     => "The ocean is too deep out there."
  :already_molten  => "That tile is already under lava."
  :out_of_touch    => "Lava has to get there from the vent. Follow the embers."
  :uphill          => "Lava never runs uphill."
  :too_little_lava => "There isn't enough lava left for that tile."
  :only_way_there  => "There isn't enough lava left, and the last tile is the only way there."
  :feeds_others    => "The last tile can't move there, since other lava depends on it."
}

pub fn next_step(game: Game) -> Str {
  step_for(game.flow.size > 1, game.can_harden(), not game.ember_tiles().is_empty())
}

table step_for(has_begun: Bool, is_at_sea: Bool, can_go_on: Bool) -> Str {
  false | _     | true  => "Drag from the volcano to the sea, or pick the embers one by one."
  false | _     | false => "The vent is walled in by its own flows. Let it sleep."
  true  | false | true  => "Keep going, down to the sea."
  true  | false | false => "This flow has stopped short of the sea. Undo, or sleep this turn."
  true  | true  | true  => "You've reached the sea. Spread further, or let it harden."
  true  | true  | false => "The lava can go no further. Let it harden."
}

pub fn warning(game: Game) -> Text? {
  burning = game.flow.count(index => game.tiles[index].cover == :old_forest)
  if burning == 0 { return none }
  if burning == game.tiles.count(tile => tile.cover == :old_forest) {
    return "This buries the last of the old forest."
  }

  "This buries {burning.with_noun("tile", "tiles")} of old forest."
}

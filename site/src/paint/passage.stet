// The moments after a turn ends, in which the lava cools, seeds fly from their parents, and new
// plants come up. The game has already moved on, so this never holds up the player.
import browser
import ../rules/growth
import ../rules/tile { Cover, Tile }
import ./brush { Pen, noise }
import ./camera { Point, top }

const length_in_seconds = 2.4

// A seed takes this share of the passage to fly, and its plant takes the next to come up.
const flight = 0.35
const sprouting = 0.25

pub data Seed { plant: Cover, parent: Tile, target: Int, lands_at: F64 }

// `progress` goes from 0 to 1.
pub data Passage { before: List<Tile>, seeds: List<Seed>, began: F64, progress: F64 = 0.0 }

pub fn Passage.new(before: [Tile], after: [Tile], seconds: F64) -> Passage {
  var survivors = List<Tile>(), seeds = List<Seed>()
  for index, tile in before {
    if after[index].age > 0 { survivors.push(tile) }
  }

  for target, tile in after {
    if tile.cover.stage <= before[target].cover.stage { continue }
    parent = growth.nearest_source(survivors, tile.cover, tile.place) else continue
    seeds.push(Seed {
      plant: tile.cover,
      parent,
      target,
      lands_at: 0.45 + 0.3 * noise(tile.place, 5),
    })
  }

  Passage { before, seeds, began: seconds }
}

// The passage at a later time, or none once it's over.
pub fn Passage.at(take self, seconds: F64) -> Passage? {
  progress = (seconds - @began) / length_in_seconds
  if progress < 1.0 { Passage { ..self, progress } } else { none }
}

// How brightly the new rock still glows, from 1 down to 0.
pub fn Passage.heat(self) -> F64 { max(1.0 - @progress * 1.8, 0.0) }

// How far this tile's new plant has come up, from 0 to 1. It's 1 if the tile has nothing new.
pub fn Passage.growth(self, index: Int) -> F64 {
  seed = @seeds.first_where(seed => seed.target == index) else return 1.0
  ((@progress - seed.lands_at) / sprouting).clamp(0.0, 1.0)
}

pub fn Passage.paint_seeds(self, pen: Pen) {
  for seed in @seeds {
    share = 1.0 - (seed.lands_at - @progress) / flight
    if not 0.0 < share < 1.0 { continue }
    trail = List.filled_by(4, i => @position(seed, max(share - 0.06 * F64(i), 0.0)))
    brush.line(pen, trail, 0.035, "#f4ffc488")
    brush.blob(pen, trail[0], 0.1, "#eaff9c55")
    brush.blob(pen, trail[0], 0.05, "#fbffe3")
  }
}

fn Passage.position(self, seed: Seed, share: F64) -> Point {
  top(seed.parent).toward(top(@before[seed.target]), share).moved(0.0, -2.6 * share * (1.0 - share))
}

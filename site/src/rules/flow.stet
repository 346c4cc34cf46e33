// Where lava may run. A flow lists its tiles in the order that they were laid, each by its index
// among the island's tiles. It may branch.
import ./tile { Tile }

pub type Obstacle = off_the_map | already_molten | out_of_touch | uphill | too_little_lava

// Whether lava can run straight from one tile onto the other.
pub fn feeds(source: Tile, target: Tile) -> Bool {
  claim if result and target.elevation > 0 { target.elevation <= source.elevation }
  claim if result { source.place.touches(target.place) }

  source.place.touches(target.place) and target.height() <= source.height()
}

pub spec fn is_on_map(tiles: [Tile], flow: [Int]) -> Bool {
  every index in flow { 0 <= index < tiles.size }
}

// A flow starts at the vent, and each later tile is fed by an earlier one. So every tile is joined
// to the vent by a chain of lava that never climbs.
pub spec fn runs_from_vent(tiles: [Tile], flow: [Int]) -> Bool {
  is_on_map(tiles, flow)
    and flow.size > 0
    and tiles[flow[0]].is_vent()
    and every later in 1..flow.size {
      any earlier in 0..later { feeds(tiles[flow[earlier]], tiles[flow[later]]) }
    }
}

// The vent is already full, so it takes no lava.
pub fn lava_used(tiles: [Tile], flow: [Int]) -> Int {
  flow.sum(index => if tiles[index].is_vent() { 0 } else { tiles[index].cost() })
}

pub fn reaches_sea(tiles: [Tile], flow: [Int]) -> Bool { flow.any(index => tiles[index].is_sea()) }

// What keeps the flow from running onto `target` next, if anything does.
pub fn obstacle(tiles: [Tile], flow: [Int], target: Int, lava_left: Int) -> Obstacle? {
  tile = tiles.get(target) else return :off_the_map
  if flow.has(target) { return :already_molten }
  if not flow.any(index => tiles[index].place.touches(tile.place)) { return :out_of_touch }
  if not flow.any(index => feeds(tiles[index], tile)) { return :uphill }
  if tile.cost() > lava_left { return :too_little_lava }
  none
}

// Where lava may run. A flow lists its tiles by their indexes among the island's tiles, each after
// one that feeds it. It may branch.
import ./tile { Tile, lava_for }

// The last two only ever keep the last tile from moving.
pub type Obstacle =
  | off_the_map
  | already_molten
  | out_of_touch
  | uphill
  | too_little_lava
  | only_way_there
  | feeds_others

// Whether lava can run straight from one tile onto the other.
pub fn feeds(source: Tile, target: Tile) -> Bool {
  claim if result and target.elevation > 0 { target.elevation <= source.elevation }
  claim if result { source.place.touches(target.place) }

  // Nothing else stops it, and the sea is level whatever its depth.
  claim if source.place.touches(target.place) {
    result == (target.elevation <= 0 or target.elevation <= source.elevation)
  }

  source.place.touches(target.place) and target.height() <= source.height()
}

pub fn is_fed(tiles: [Tile], flow: [Int], target: Int) -> Bool {
  flow.any(index => feeds(tiles[index], tiles[target]))
}

pub spec fn is_on_map(tiles: [Tile], flow: [Int]) -> Bool {
  every index in flow { 0 <= index < tiles.size }
}

pub spec fn has_no_tile_twice(flow: [Int]) -> Bool { flow.all_distinct(index => index) }

// A flow starts at the vent, and each later tile is fed by an earlier one. So every tile is joined
// to the vent by a chain of lava that never climbs.
pub spec fn runs_from_vent(tiles: [Tile], flow: [Int]) -> Bool {
  is_on_map(tiles, flow)
    and flow.size > 0
    and tiles[flow[0]].is_vent()
    and every later in 1..flow.size {
      any earlier in 0..later { feeds(tiles[flow[earlier]], tiles[flow[later]]) }
    }
}

// What every flow that has hardened was like, on the island as it stood then.
pub spec fn may_harden(tiles: [Tile], flow: [Int], supply: Int) -> Bool {
  runs_from_vent(tiles, flow)
    and has_no_tile_twice(flow)
    and lava_in(tiles, flow) <= supply
    and any index in flow { tiles[index].elevation <= 0 }
}

// The vent is already full, so it takes no lava.
pub fn lava_used(tiles: [Tile], flow: [Int]) -> Int {
  claim result == lava_in(tiles, flow)

  flow.sum(index => if tiles[index].is_vent() { 0 } else { tiles[index].cost() })
}

// The same sum for proofs, where it can't overflow.
pub spec fn lava_in(tiles: [Tile], flow: [Int]) -> Int {
  flow.sum(index => if tiles[index].is_vent() { 0 } else { lava_for(tiles[index]) })
}

pub fn reaches_sea(tiles: [Tile], flow: [Int]) -> Bool { flow.any(index => tiles[index].is_sea()) }

// What keeps the flow from running onto `target` next, if anything does.
pub fn obstacle(tiles: [Tile], flow: [Int], target: Int, lava_left: Int) -> Obstacle? {
  tile = tiles.get(target) else return :off_the_map
  if flow.has(target) { return :already_molten }
  if not flow.any(index => tiles[index].place.touches(tile.place)) { return :out_of_touch }
  if not is_fed(tiles, flow, target) { return :uphill }
  if tile.cost() > lava_left { return :too_little_lava }
  none
}

// What's left of the flow without `target`. Its tiles keep their order, except that one has to wait
// for a tile that feeds it.
pub fn after_lift(tiles: [Tile], flow: [Int], target: Int) -> List<Int> {
  proved require runs_from_vent(tiles, flow) and has_no_tile_twice(flow) and target != flow[0]

  // Lava reaches all that's left from the vent, over the other molten tiles.
  claim runs_from_vent(tiles, result) and result[0] == flow[0]
  claim every index in result { flow.has(index) and index != target }
  claim has_no_tile_twice(result)
  claim lava_in(tiles, result) <= lava_in(tiles, flow)
  claim if flow.has(target) {
    lava_in(tiles, result) + lava_in(tiles, [target]) <= lava_in(tiles, flow)
  }

  // No lava that's still fed is thrown away.
  claim every index in flow {
    every source in result {
      if index != target and feeds(tiles[source], tiles[index]) { result.has(index) }
    }
  }

  var kept: List<Int> = [flow[0]], waiting = flow[1..].filter(index => index != target)
  while waiting.find_where(index => is_fed(tiles, kept, index)) is some(at) {
    invariant runs_from_vent(tiles, kept) and kept[0] == flow[0]
    invariant every index in waiting { flow.has(index) and index != target }
    invariant every index in flow { index == target or kept.has(index) or waiting.has(index) }
    invariant has_no_tile_twice(kept) and has_no_tile_twice(waiting)
    invariant every index in waiting { not kept.has(index) }
    invariant lava_in(tiles, kept) + lava_in(tiles, waiting) <= lava_in(tiles, flow)
    invariant if flow.has(target) {
      lava_in(tiles, kept) + lava_in(tiles, waiting) + lava_in(tiles, [target])
        <= lava_in(tiles, flow)
    }

    kept.push(waiting.remove(at))
  }

  kept
}

// What lava still reaches once the tile at `from` has moved to `to`. The new tile goes in first,
// since it may feed what the old one did.
pub fn after_move(tiles: [Tile], flow: [Int], from: Int, to: Int) -> List<Int> {
  proved require runs_from_vent(tiles, flow) and has_no_tile_twice(flow)
  proved require flow.has(from) and from != flow[0]
  proved require 0 <= to < tiles.size and not flow.has(to) and is_fed(tiles, flow, to)

  claim runs_from_vent(tiles, result) and result[0] == flow[0] and has_no_tile_twice(result)
  claim every index in result { index == to or (flow.has(index) and index != from) }
  claim lava_in(tiles, result) + lava_in(tiles, [from])
    <= lava_in(tiles, flow) + lava_for(tiles[to])

  // A tile is left out only if no lava feeds it.
  claim every source in result {
    (if feeds(tiles[source], tiles[to]) { result.has(to) }) and every index in flow {
      if index != from and feeds(tiles[source], tiles[index]) { result.has(index) }
    }
  }

  after_lift(tiles, flow + [to], from)
}

// Makes an island from its number. A saved game is only its number and its moves, so a change here
// changes every game that's been saved or shared.
import math { tau }
import random { Rng }
import ./game { Game }
import ./growth { grow }
import ./hex { Hex }
import ./tile { Tile }

pub const turn_count = 14

const map_radius = 6.6
const vent_height = 7
const pocket_count = 3
const pocket_size = 4
const forest_age = 100

// The ages of the flows that made the island, each of which covers a wedge of it.
const old_flow_ages = [0, 1, 2, 3, 4, 6]

// The lie of the land. Bearings and phases are in radians.
data Plan { coast_phases: List<F64>, forest_bearings: List<F64>, wedge_ages: List<Int> }

pub fn new_game(island: Int) -> Game {
  var rng = random.new(island)
  plan = new_plan(edit rng)
  var tiles = places().map(place => new_tile(plan, place, roughness: rng.float() - 0.5))
  for bearing in plan.forest_bearings { plant_forest(edit tiles, plan, bearing) }

  // The first plants get there by the same rule as all the later ones.
  for _ in 0..3 { tiles = grow(tiles) }
  Game(tiles, new_supplies(edit rng))
}

// Every place on the map, from north to south, which is also the order to paint them in.
fn places() -> List<Hex> {
  var found = List<Hex>()
  for r in -7..=7 {
    for q in -7..=7 {
      (x, y) = Hex { q, r }.on_map()
      if x.hypot(y) <= map_radius { found.push(Hex { q, r }) }
    }
  }

  found
}

fn new_plan(edit rng: Rng) -> Plan {
  first_bearing = rng.float() * tau
  Plan {
    coast_phases: List.filled_by(2, _ => rng.float() * tau),
    forest_bearings: List.filled_by(
      pocket_count,
      i => first_bearing + F64(i) * tau / F64(pocket_count) + rng.float() * 0.5,
    ),
    wedge_ages: rng.sample(old_flow_ages, old_flow_ages.size),
  }
}

// How far the coast is from the vent.
fn Plan.coast(self, bearing: F64) -> F64 {
  3.35
    + 0.45 * (2.0 * bearing + @coast_phases[0]).sin()
    + 0.35 * (3.0 * bearing + @coast_phases[1]).sin()
}

// How far the shallows reach. They're widest off the forests, to tempt the player through them.
fn Plan.shelf(self, bearing: F64) -> F64 {
  0.95 + 1.7 * math.sum_of(@forest_bearings, forest => max((bearing - forest).cos(), 0.0).powi(10))
}

fn new_tile(plan: Plan, place: Hex, roughness: F64) -> Tile {
  if place == hex.center { return Tile { place, elevation: vent_height } }
  (x, y) = place.on_map()
  (radius, bearing) = (x.hypot(y), y.atan2(x).floor_mod(tau))
  coast = plan.coast(bearing)
  if radius > coast {
    depth = (radius - coast) / plan.shelf(bearing) + roughness * 0.4
    return Tile { place, elevation: -depth.ceil().to_int_clamped(1, 3) }
  }

  height = 1.0 + 4.0 * (coast - radius) / (coast - 1.0) + roughness * 1.4
  Tile {
    place,
    elevation: height.round().to_int_clamped(1, vent_height - 1),
    age: plan.wedge_ages[wedge_of(place)],
  }
}

// Which sixth of the map a place is in, clockwise from the east. Many places lie exactly on an
// edge, where the last bit of a bearing could put them on either side.
fn wedge_of(place: Hex) -> Int {
  (q, r) = (place.q, place.r)
  if r > 0 or (r == 0 and q > 0) {
    if q > 0 { 0 } else if q > -r { 1 } else { 2 }
  } else {
    if q < 0 { 3 } else if q < -r { 4 } else { 5 }
  }
}

// Puts a pocket of old forest on the land that's nearest to a spot just inside the coast.
fn plant_forest(edit tiles: List<Tile>, plan: Plan, bearing: F64) {
  radius = plan.coast(bearing) - 0.9
  var sites = List<(F64, Int)>()
  for index, tile in tiles {
    if tile.is_sea() or tile.is_vent() or tile.cover == :old_forest { continue }
    (x, y) = tile.place.on_map()
    sites.push(((x - radius * bearing.cos()).hypot(y - radius * bearing.sin()), index))
  }

  for (_, index) in sites.sorted()[..pocket_size] {
    tiles[index].cover = :old_forest
    tiles[index].age = forest_age
  }
}

// Eruptions swell as the coast moves away, and every fourth is a large one.
fn new_supplies(edit rng: Rng) -> List<Size> {
  List.filled_by(
    turn_count,
    turn => Size(7 + turn / 2 + rng.below(3) + (if turn % 4 == 3 { 4 } else { 0 })),
  )
}

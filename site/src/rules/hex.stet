// Places on a grid of hexagons, in axial coordinates. q runs east, and r runs southeast.

pub data Hex { q: Int, r: Int }

pub const center = Hex { q: 0, r: 0 }

// The fewest steps from one place to the other.
pub fn Hex.distance(self, other: Hex) -> Int {
  claim result == steps_between(self, other)

  (across, down) = (@q - other.q, @r - other.r)
  max(max(across.abs(), down.abs()), (across + down).abs())
}

// What the claims mean by a distance.
pub spec fn steps_between(from: Hex, to: Hex) -> Int { steps_home(from.q - to.q, from.r - to.r) }

spec fn steps_home(q: Int, r: Int) -> Int { (q.abs() + r.abs() + (q + r).abs()) / 2 }

const directions = [(1, 0), (0, 1), (-1, 1), (-1, 0), (0, -1), (1, -1)]

// That is the length of a shortest walk: it's 0 only at the goal, no step gains more than 1, and
// anywhere else some step gains just 1.
pub proof fn distance_is_the_fewest_steps(q: Int, r: Int) {
  spec left = steps_home(q, r)
  claim left >= 0 and (left == 0) == (q == 0 and r == 0)
  claim every step in directions { steps_home(q + step.0, r + step.1) >= left - 1 }
  claim left == 0 or any step in directions { steps_home(q + step.0, r + step.1) == left - 1 }
}

pub fn Hex.touches(self, other: Hex) -> Bool {
  claim result
    == ((@q - other.q, @r - other.r) is (1, 0) | (0, 1) | (-1, 1) | (-1, 0) | (0, -1) | (1, -1))

  @distance(other) == 1
}

// Where this lies on a flat map, on which neighbors are 1 apart and y runs south.
pub fn Hex.on_map(self) -> (F64, F64) { (F64(@q) + F64(@r) / 2.0, F64(@r) * 0.75.sqrt()) }

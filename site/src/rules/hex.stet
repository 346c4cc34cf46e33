// Places on a grid of hexagons, in axial coordinates. q runs east, and r runs southeast.

pub data Hex { q: Int, r: Int }

pub const center = Hex { q: 0, r: 0 }

// The fewest steps from one place to the other.
pub fn Hex.distance(self, other: Hex) -> Int {
  (across, down) = (@q - other.q, @r - other.r)
  max(max(across.abs(), down.abs()), (across + down).abs())
}

pub fn Hex.touches(self, other: Hex) -> Bool {
  claim result
    == ((@q - other.q, @r - other.r) is (1, 0) | (0, 1) | (-1, 1) | (-1, 0) | (0, -1) | (1, -1))

  @distance(other) == 1
}

// Where this lies on a flat map, on which neighbors are 1 apart and y runs south.
pub fn Hex.on_map(self) -> (F64, F64) { (F64(@q) + F64(@r) / 2.0, F64(@r) * 0.75.sqrt()) }

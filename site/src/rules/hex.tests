type Near = Int where -9 <= it <= 9

const steps = [(1, 0), (0, 1), (-1, 1), (-1, 0), (0, -1), (1, -1)]

test "places touch just when they're 1 apart on the map" (q: Near, r: Near) {
  (x, y) = Hex { q, r }.on_map()
  expect Hex { q, r }.touches(center) == x.hypot(y).is_near(1.0, 0.001)
}

test "a place is one step further away than its nearest neighbor" (q: Near, r: Near) {
  goal = Hex { q: 2, r: -3 }
  nearest = steps.map(step => Hex { q: q + step.0, r: r + step.1 }.distance(goal)).min() else 0
  place = Hex { q, r }
  expect place.distance(goal) == if place == goal { 0 } else { nearest + 1 }
}

import ../rules/samples { row }
import ../rules/turn { after_turn }

test "a seed flies from a survivor, and not from a nearer parent that was just buried" {
  var before = row([4, 3, 2, 2, 2])
  before[1].cover = :old_forest
  before[4].cover = :old_forest
  passage = Passage(before, after_turn(before, [0, 1]), 10.0)
  expect passage.seeds.map(seed => (seed.parent.place.q, seed.target)) == [(4, 2), (4, 3)]
  expect passage.growth(2) == 0.0 and passage.growth(4) == 1.0
  expect passage.at(12.0) is not none and passage.at(12.5) is none
}

import ../rules/terrain

test "the creatures that are painted are those that score, on their own tiles" {
  creatures = census(terrain.new_game(1).tiles)
  birds = creatures.filter(creature => creature.kind == :honeycreepers)
  expect birds.map(bird => (bird.home.place.q, bird.home.place.r)) == [(-1, 0), (-1, 1)]
  expect creatures.size == 13
}

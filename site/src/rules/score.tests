import ./hex { Hex }
import ./tile { Cover }

// A middle tile and then its six neighbors, in order round it, with one tile of sea beyond them.
fn flower(covers: [Cover]) -> List<Tile> {
  places = [(5, 0), (6, 0), (5, 1), (4, 1), (4, 0), (5, -1), (6, -1)]
  land = List.filled_by(7, i => Tile {
    place: Hex { q: places[i].0, r: places[i].1 },
    elevation: 1,
    cover: covers[i],
  })

  land + [Tile { place: Hex { q: 7, r: 0 }, elevation: -1 }]
}

test "an island of one age scores only its land" {
  expect total(flower([each(Cover.bare, Cover.ferns, Cover.trees); 7])) == 14
  expect total([]) == 0
}

test "three stages bring butterflies, and four bring honeycreepers in their place" {
  // The middle tile and the shrubs see all four. The first ferns and the forest see three.
  tiles = flower([:lichen, :ferns, :shrubs, :old_forest, :bare, :bare, :ferns])
  expect Prize.all.map(prize => count(tiles, prize)) == [7, 1, 2, 2]
  expect total(tiles) == 14 + 5 + 4 + 12
}

test "young trees and old forest are one stage" {
  tiles = flower([:lichen, :trees, :old_forest, :bare, :bare, :bare, :bare])
  expect variety(tiles, tiles[0]) == 2
}

test "nothing lives on bare rock, whatever is around it" {
  tiles = flower([:bare, :lichen, :ferns, :bare, :shrubs, :trees, :bare])
  expect variety(tiles, tiles[0]) == 4 and total(tiles) == 14
}

test "a rank is won at its own score" {
  expect [0, 249, 250, 359, 360, 409].map(rank)
    == [:cinder, :cinder, :shore, :coast, :garden, :garden]
  expect (rank(309), next_rank(309)) == (:shore, :coast)
  expect (rank(310), next_rank(310)) == (:coast, :garden)
  expect rank(410) == :birdsong and next_rank(410) is none
}

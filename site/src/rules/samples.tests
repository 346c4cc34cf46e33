// Small islands for the tests of the rules.
import ./hex { Hex }
import ./tile { Tile }

// A row of bare tiles that runs east from the vent, so that a tile's index is its distance.
pub fn row(elevations: [Int]) -> List<Tile> {
  List.filled_by(elevations.size, q => Tile { place: Hex { q, r: 0 }, elevation: elevations[q] })
}

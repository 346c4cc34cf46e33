// A slow model of the rule for a drag, from README.md's words. The rule lets a tie go either way,
// so this follows the tiles that were really laid, and checks each of them.
import ./paint/camera { Point, top }
import ./rules/flow { Obstacle }
import ./rules/game { Game }

// The fewest tiles that take the flow onto `target`, counting that, and the least lava that so few
// can take. It improves on its best for each tile until there's nothing left to improve.
pub fn best_way(game: Game, crossed: [Int], target: Int) -> (Int, Int)? {
  var best = Map.of(game.flow, index => (index, (0, 0)))
  usable = crossed.filter(index => game.tiles[index].cover != :old_forest) + [target]
  loop {
    before = copy best
    for from, (count, lava) in before {
      for to in usable {
        (high, low) = (game.tiles[from], game.tiles[to])
        if not high.place.touches(low.place) or low.height() > high.height() { continue }
        longer = (count + 1, lava + low.cost())
        best[to] = min(best.get(to) else longer, longer)
      }
    }

    if best == before { return best.get(target) }
  }
}

// Checks that a drag along `path`, on the Island view, lays just `laid`. It has to start on the
// flow. Returns the reason that it should be left showing.
pub fn judge(take game: Game, path: [Point], laid: [Int]) -> Obstacle? {
  var crossed = List<Int>(), done = 0, reason: Obstacle? = none
  for point in tiny_steps(path) {
    target = camera.tile_shown_at(game.tiles, point) else continue
    if not crossed.has(target) { crossed.push(target) }
    if game.flow.has(target) or not is_aimed_at(game, target, point) { continue }
    (count, lava) = best_way(game, crossed, target) else (0, Int.max_value())
    if lava > game.lava_left() {
      if reason is none { reason = game.obstacle(target) }
      continue
    }

    expect laid.get(done + count - 1) == target
    for index in laid[done..done + count] {
      expect crossed.has(index) and (index == target or game.tiles[index].cover != :old_forest)
      expect game.lay(index)
    }

    done += count
    reason = none
  }

  expect done == laid.size
  reason
}

fn is_aimed_at(game: Game, index: Int, point: Point) -> Bool {
  tile = game.tiles[index]
  rows: List<List<F64>> = [[0.0], [-0.115, 0.115], [-0.23, 0.0, 0.23]]
  embers = if game.obstacle(index) is none { rows[tile.cost() - 1] } else { [] }
  top(tile).distance(point) <= 0.3
    or embers.any(right => top(tile).moved(right, 0.0).distance(point) <= 0.133)
}

fn tiny_steps(path: [Point]) -> List<Point> {
  var points: List<Point> = [path[0]]
  for i in 1..path.size {
    count = (path[i - 1].distance(path[i]) * 300.0).ceil().to_int_clamped(low: 1)
    for step in 1..=count {
      points.push(path[i - 1].toward(path[i], F64(step) / F64(count)))
    }
  }

  points
}

import random
import ./flow { Obstacle }
import ./samples { chart, east, index_of, lay_at_random, lays, long_game }
import ./tile { Tile }

const vent = index_of(0, 0)
const off_the_map = -5

test "a move that's refused isn't written down" {
  var journal = Journal { island: 1 }
  journal.add([
    :harden,
    :lay(index_of(1, -7)),
    :lay(index_of(1, 0)),
    :lay(index_of(1, 0)),
    :lay(off_the_map),
  ])
  journal.add([
    :lift(vent),
    :lift(index_of(2, 0)),
    :lift(off_the_map),
    :move_last(index_of(-1, 0)),
    :move_last(off_the_map),
  ])
  expect journal.moves == [:lay(index_of(1, 0))]
}

test "any save at all opens, and plays as its allowed moves alone would" (saved: Journal) {
  var allowed = Journal { island: saved.island }
  allowed.add(saved.moves)
  expect saved.replay() == allowed.replay()
}

test "undo melts the last flow again, and then takes it back a tile at a time" {
  var journal = Journal { island: 1 }
  journal.add(lays(east))
  molten = journal.replay()
  journal.add([:harden])
  expect journal.replay().history.size == 1
  journal.undo()
  expect journal.replay() == molten
  for _ in 0..5 { journal.undo() }
  expect journal.replay() == terrain.new_game(1)
}

test "each kind of change is told from the others" {
  (first, second) = (Move.lay(index_of(1, 0)), Move.lay(index_of(2, 0)))
  earlier = Journal { island: 1, moves: [first, second] }
  cases: List<(List<Move>, Change?)> = [
    ([first, second], none),
    ([first, second, :lift(index_of(2, 0)), second], :flow_changed),
    ([first, second, :sleep, first], :turn_ended),
    ([first, second, :harden], :turn_ended),
    ([first], :undone),
    ([first, :sleep], :undone),
    ([], :new_game),
  ]
  for (moves, change) in cases {
    expect Journal { island: 1, moves }.change_since(earlier) == change
  }

  expect Journal { ..earlier, island: 2 }.change_since(earlier) == :new_game
  expect Journal { island: 1 }.change_since(Journal { island: 1, moves: [first] }) == :undone
}

test "lifting a tile takes what it fed, and leaves other branches and earlier turns" {
  var journal = Journal { island: 1 }
  journal.add(lays(east) + [:harden] + lays(east[..3] + [(-1, 0)]))
  journal.add([:lift(index_of(2, 0))])
  expect journal.replay().flow == [vent, index_of(1, 0), index_of(-1, 0)]
  expect journal.replay().history[0].size == 5
}

// A slow model: the molten tiles that lava can reach from the vent without running uphill.
fn reachable(tiles: [Tile], molten: [Int]) -> List<Int> {
  var reached = List<Int>()
  for _ in 0..=molten.size {
    reached = molten.filter(to => {
      (reached + [vent]).any(from => {
        tiles[from].place.distance(tiles[to].place) == 1
          and tiles[to].elevation <= max(tiles[from].elevation, 0)
      })
    })
  }

  reached
}

test "a lift leaves just the other tiles that lava can still reach" (island: u16, luck: u16) {
  var journal = Journal { island }, rng = random.new(luck)
  for turn in 0..=rng.below(4) {
    if turn > 0 {
      journal.add([if journal.replay().can_harden() { :harden } else { :sleep }])
    }

    var poured = journal.replay()
    lay_at_random(edit poured, 400, edit rng)
    journal.add(poured.flow[1..].map(index => Move.lay(index)))
  }

  game = journal.replay()
  for target in game.flow[1..] {
    var lifted = copy journal
    lifted.add([:lift(target)])
    others = game.flow[1..].filter(index => index != target).sorted()
    expect lifted.replay().flow[1..].sorted() == reachable(game.tiles, others)
  }
}

// A slow model of picking a tile that isn't molten, where `laid` has the others from oldest to
// newest. It gives the move that's made, or the reason that none is.
type Answer = made(Move) | refused(Obstacle) | out_of_reach

fn answer(game: Game, laid: [Int], target: Int) -> Answer {
  cost = laid.sum(index => max(-game.tiles[index].elevation, 1))
  (left, needed) = (game.supply() - cost, max(-game.tiles[target].elevation, 1))
  if not reachable(game.tiles, laid + [target]).has(target) { return :out_of_reach }
  if needed <= left { return :made(:lay(target)) }
  last = laid.last() else return :refused(:too_little_lava)
  if needed > left + max(-game.tiles[last].elevation, 1) { return :refused(:too_little_lava) }
  moved = laid[..laid.size - 1] + [target]
  reached = reachable(game.tiles, moved)
  if not reached.has(target) { return :refused(:only_way_there) }
  if reached != moved { return :refused(:feeds_others) }
  :made(:move_last(target))
}

test "through lays, lifts and moves, the last tile goes just where a slow model says" (
  island: u16,
  luck: u16,
) {
  set_time_limit(2m)
  var game = terrain.new_game(island), rng = random.new(luck), laid = List<Int>()
  for _ in 0..rng.below(6) {
    lay_at_random(edit game, 400, edit rng)
    expect game.harden() or game.sleep()
  }

  for _ in 0..40 {
    var moves = List<Move>()
    hollow_ember_tiles = game.hollow_ember_tiles()
    for target in 0..game.tiles.size {
      is_near = game.flow.any(index => game.tiles[index].place.touches(game.tiles[target].place))
      told = if is_near and not game.flow.has(target) {
        answer(game, laid, target)
      } else {
        :out_of_reach
      }

      expect hollow_ember_tiles.has(target) == (told == :made(:move_last(target)))
      if told is :refused(reason) { expect game.obstacle_to_move(target) == reason }
      if told is :made(move) { moves.push(move) }
    }

    if not laid.is_empty() and rng.below(6) == 0 { moves = laid.map(index => Move.lift(index)) }
    if moves.is_empty() { continue }
    move = moves[rng.below(moves.size)]
    expect make(edit game, move)
    laid = match move {
      :lay(target) => laid + [target]
      :lift(target) => reachable(game.tiles, laid.filter(index => index != target))
      :move_last(target) => laid[..laid.size - 1] + [target]
      else => panic("the turn doesn't end here")
    }

    expect game.flow[1..].sorted() == laid.sorted() and game.last_tile() == laid.last()
  }
}

test "a moved tile is saved under its own name, and an old save's refused tile moves nothing" {
  var journal = Journal { island: 1 }
  journal.add(lays(east + [(5, 0), (4, -1), (2, 1)]))
  full = copy journal
  expect Journal { island: 1, moves: full.moves + [:lay(index_of(1, 1))] }.replay() == full.replay()
  journal.add([:move_last(index_of(1, 1))])
  expect json.encode(journal).ends_with(`{"lay":97},{"move_last":96}]}`)
  journal.undo_in_turn()
  expect journal == full
}

type Step = lay | lift | move_last | harden | sleep | undo | reload

// Most steps lay a tile, so that flows get to the sea.
const steps = Step.all + List.filled(6, Step.lay)

test "Undo goes back through each game that there has been, one at a time" (
  island: u16,
  luck: u16,
) {
  var journal = Journal { island }, rng = random.new(luck)
  var game = journal.replay(), earlier = List<Game>()
  for _ in 0..40 {
    step = steps[rng.below(steps.size)]

    // Each kind of move is refused for some of these.
    near = game.flow + game.ember_tiles() + game.hollow_ember_tiles()
    target = near[rng.below(near.size)]
    match step {
      :lay => journal.add([:lay(target)])
      :lift => journal.add([:lift(target)])
      :move_last => journal.add([:move_last(target)])
      :harden => journal.add([:harden])
      :sleep => journal.add([:sleep])
      :undo => journal.undo()
      :reload => journal = json.decode<Journal>(json.encode(journal))
    }

    next = journal.replay()
    if step == :undo {
      expect next == (earlier.pop() else game)
    } else if step == :reload {
      expect next == game
    } else if next != game {
      earlier.push(game)
    }

    game = next
  }

  for before in reverse earlier {
    journal.undo()
    expect journal.replay() == before
  }

  expect journal.moves.is_empty()
}

test "a whole game of random flows agrees with a plain tally of each tile" (
  island: u16,
  luck: u16,
) {
  var game = terrain.new_game(island), rng = random.new(luck)
  var covered_on = game.tiles.map(tile => -tile.age)
  for turn in 1..=terrain.turn_count {
    lay_at_random(edit game, 400, edit rng)
    flow = copy game.flow
    if game.harden() {
      for index in flow { covered_on[index] = turn }
    } else {
      expect game.sleep()
    }

    for index, tile in game.tiles {
      expect tile.age == turn - covered_on[index] and tile.age >= tile.cover.min_age
      expect tile.is_land() or tile.cover == :bare
    }
  }

  expect game.is_over()
}

// If this fails, people's saved games would now open differently.
test "a long saved game still ends on the same island" {
  game = json.decode<Journal>(long_game).replay()
  expect game.is_over()
  expect chart(game.tiles) == """
                            ~3    ~3    ~3    1l2   ~3    ~3
                   ~2    ~2    1s7   1s7   1l2   1l2   ~3    ~3    ~3
                ~2    ~2    ~2    1s7   1s7   1l2   1l2   ~2    ~2    ~2
             1s11  1s11  1s11  1s11  3s7   2t14  1l2   1t13  1t13  ~2    ~2
          1s10  ~1    1l1   1l1   3s7   2t14  3l2   ~1    1t13  ~1    ~1    ~2
       1s10  1s10  1l1   1l1   3l1   6s7   6l2   5l2   1T114 1t13  ~1    ~2    ~2
    ~2    1s10  1l1   1t10  4l1   5l1   8s7   6l2   4t9   2T114 1t13  1t9   1s9   ~3
       ~2    1t10  1t10  2t20  4t20  7l1   7.0   7.0   4t9   4t9   1t9   1s9   ~2
    ~3    ~2    ~2    1s6   2t16  6s6   7f3   8.0   7.0   5f4   2f4   1f4   1f4   ~3
       ~3    ~2    1s6   2s6   3s6   5f3   3T114 4s8   4.0   2t18  1f4   1f4   ~3
          ~3    1s6   1s6   1s12  1s12  2f3   2T114 3s8   4.0   1.0   1.0   ~3
             1f6   1s6   ~2    1s12  1f3   1f3   1s8   1s8   1s8   1.0   1.0
                ~3    ~3    ~2    1f3   1f3   1s8   1s8   ~2    ~2    ~3
                   ~3    ~3    1f3   1f3   ~1    1s8   ~2    ~2    ~3
                            ~3    ~2    ~2    ~2    ~2    ~2
    """
}

test "each move of that game is still allowed, and is saved as it was" {
  saved = json.decode<Journal>(long_game)
  var journal = Journal { island: saved.island }
  journal.add(saved.moves)
  expect json.encode(journal) == long_game
}

// A game, from the first eruption to the last. No other file can change one, so its claims hold
// whatever the page does.
import ./flow {
  Obstacle, after_lift, after_move, has_no_tile_twice, lava_in, lava_used, may_harden, obstacle,
  reaches_sea, runs_from_vent,
}
import ./tile { Tile, lava_for }
import ./turn { after_turn, next_island }

pub type Game {
  pub readonly first_tiles: List<Tile>,
  pub readonly tiles: List<Tile>,
  // How much lava each turn's eruption brings.
  pub readonly supplies: List<Size>,
  // The flow of each turn that's over, which is empty if the volcano slept.
  pub readonly history: List<List<Int>>,
  // The flow that's being laid.
  pub readonly flow: List<Int>,
  // Each tile that lava has been put on in this turn, in order, even if it has since left. The flow
  // can't tell which came last, since a lift may reorder it.
  pub readonly poured: List<Int>,
}
  claim @tiles.size == @first_tiles.size and @history.size <= @supplies.size
  claim runs_from_vent(@tiles, @flow)
  claim has_no_tile_twice(@flow)
  claim every index in @flow { @poured.has(index) == (index != @flow[0]) }
  claim every index in @flow { @tiles[index].height() <= @tiles[@flow[0]].height() }
  claim lava_in(@tiles, @flow) <= (@supplies.get(@history.size) else 0)
  claim every i, tile in @tiles {
    tile.age == turns_since_covered(@history, i, @first_tiles[i].age)
  }
  // This held after every earlier turn too, so tiles_after gives the island as it really stood.
  claim @tiles == island_after(@first_tiles, @history)
  claim every turn, covered in @history {
    covered.is_empty()
      or may_harden(island_after(@first_tiles, @history[..turn]), covered, @supplies[turn])
  }
  // No move changes how the game began, or a turn that's over.
  claim every method {
    @first_tiles == old @first_tiles and @supplies == old @supplies
  }
  claim every method { @history.starts_with(old @history) }

// Counts back through the turns until it meets a flow that covered the tile.
spec fn turns_since_covered(history: [List<Int>], index: Int, first_age: Int) -> Int {
  latest = history.last() else return first_age
  if latest.has(index) { return 0 }
  1 + turns_since_covered(history[..history.size - 1], index, first_age)
}

// The island once these flows have had their turns.
spec fn island_after(first_tiles: [Tile], history: [List<Int>]) -> [Tile] {
  claim result.size == first_tiles.size

  latest = history.last() else return first_tiles
  next_island(island_after(first_tiles, history[..history.size - 1]), latest)
}

pub fn Game.new(tiles: [Tile], supplies: [Size]) -> Game {
  claim result.tiles == tiles and result.history.is_empty()
  claim result.first_tiles == tiles and result.supplies == supplies and result.flow.size == 1

  vent = tiles.find_where(tile => tile.is_vent()) else panic("the island has no vent")
  Game { first_tiles: tiles, tiles, supplies, history: [], flow: [vent], poured: [] }
}

pub fn Game.is_over(self) -> Bool {
  claim result == (@supplies.get(@history.size) is none)

  @history.size == @supplies.size
}

pub fn Game.supply(self) -> Int { @supplies.get(@history.size) else 0 }

pub fn Game.lava_left(self) -> Int {
  claim result + lava_in(@tiles, @flow) == (@supplies.get(@history.size) else 0)
  claim result >= 0

  @supply() - lava_used(@tiles, @flow)
}

// Lava may run onto any tile that it feeds and doesn't cover yet, if there's enough of it.
pub spec fn may_lay(game: Game, target: Int) -> Bool {
  0 <= target < game.tiles.size
    and not game.flow.has(target)
    and lava_for(game.tiles[target]) <= game.lava_left()
    and any source in game.flow { flow.feeds(game.tiles[source], game.tiles[target]) }
}

pub fn Game.obstacle(self, target: Int) -> Obstacle? {
  claim (result is none) == may_lay(self, target)

  obstacle(@tiles, @flow, target, @lava_left())
}

// The tiles that the flow could run onto next. The player sees embers on them.
pub fn Game.ember_tiles(self) -> List<Int> {
  claim every target: Int { result.has(target) == may_lay(self, target) }

  List.filled_by(@tiles.size, index => index).filter(index => @obstacle(index) is none)
}

// The molten tile that was laid or moved most recently.
pub fn Game.last_tile(self) -> Int? {
  claim (result is none) == (@flow.size == 1)
  claim if result is some(last) { @flow.has(last) and last != @flow[0] }
  claim every at, index in @poured {
    if @flow.has(index) {
      any later in at..@poured.size { result == @poured[later] }
    }
  }

  @poured.last_where(index => @flow.has(index))
}

// The last tile may move to one that the flow feeds and can't pay for, if that frees enough lava,
// and lava then reaches the new tile and all the others.
pub spec fn may_move(game: Game, target: Int) -> Bool {
  game.last_tile() is some(last)
    and 0 <= target < game.tiles.size
    and not game.flow.has(target)
    and (any source in game.flow { flow.feeds(game.tiles[source], game.tiles[target]) })
    and game.lava_left() < lava_for(game.tiles[target])
    and lava_for(game.tiles[target]) <= game.lava_left() + lava_in(game.tiles, [last])
    and after_move(game.tiles, game.flow, last, target).has(target)
    and every index in game.flow {
      index == last or after_move(game.tiles, game.flow, last, target).has(index)
    }
}

// Whether the flow could run onto this tile, if only there were more lava.
pub fn Game.lacks_lava_for(self, target: Int) -> Bool { @obstacle(target) == :too_little_lava }

// What keeps the last tile from moving to such a tile, if anything does.
pub fn Game.obstacle_to_move(self, target: Int) -> Obstacle? {
  require @lacks_lava_for(target)

  last = @last_tile() else return :too_little_lava
  if @tiles[target].cost() > @lava_left() + lava_used(@tiles, [last]) { return :too_little_lava }
  moved = after_move(@tiles, @flow, last, target)
  if not moved.has(target) { return :only_way_there }
  if @flow.any(index => index != last and not moved.has(index)) { return :feeds_others }
  none
}

fn Game.can_move_to(self, target: Int) -> Bool {
  claim result == may_move(self, target)

  @lacks_lava_for(target) and @obstacle_to_move(target) is none
}

// The tiles that the last one could move to. The player sees hollow embers on them.
pub fn Game.hollow_ember_tiles(self) -> List<Int> {
  claim every target: Int { result.has(target) == may_move(self, target) }
  claim every target in result { not may_lay(self, target) }

  List.filled_by(@tiles.size, index => index).filter(index => @can_move_to(index))
}

pub fn Game.can_harden(self) -> Bool {
  claim result == (not @is_over() and any index in @flow { @tiles[index].elevation <= 0 })

  not @is_over() and reaches_sea(@tiles, @flow)
}

// Runs the flow onto one more tile. Returns false, and changes nothing, if it can't go there.
pub fn Game.lay(edit self, target: Int) -> Bool {
  spec before = old self
  claim result == may_lay(before, target)
  claim if before.is_over() { not result }
  claim @flow == if result { before.flow + [target] } else { before.flow }
  claim @poured == if result { before.poured + [target] } else { before.poured }
  claim if result { @last_tile() == target }
  claim @tiles == before.tiles and @history == before.history

  if @obstacle(target) is not none { return false }
  @flow.push(target)
  @poured.push(target)
  true
}

// Takes a tile out of the flow, along with any that lava can no longer reach. Returns false, and
// changes nothing, if it's the vent or isn't molten.
pub fn Game.lift(edit self, target: Int) -> Bool {
  spec before = old self
  claim result == (before.flow.has(target) and target != before.flow[0])
  claim if result {
    @flow == after_lift(before.tiles, before.flow, target)
  } else {
    identical(self, before)
  }

  claim @tiles == before.tiles and @history == before.history and @poured == before.poured

  if target == @flow[0] or not @flow.has(target) { return false }
  @flow = after_lift(@tiles, @flow, target)
  true
}

// Moves the last tile to one that there's too little lava left for. Returns false, and changes
// nothing, if it can't go there.
pub fn Game.move_last(edit self, target: Int) -> Bool {
  spec before = old self
  claim result == may_move(before, target)
  claim if result {
    @poured == before.poured + [target] and @last_tile() == target
  } else {
    identical(self, before)
  }

  // No other lava comes or goes, and the tile that it leaves is as it was.
  claim if result {
    every index: Int {
      @flow.has(index)
        == (index == target or (before.flow.has(index) and before.last_tile() != index))
    }
  }

  claim @tiles == before.tiles and @history == before.history

  last = @last_tile() else return false
  if not @can_move_to(target) { return false }
  @flow = after_move(@tiles, @flow, last, target)
  @poured.push(target)
  true
}

// Ends the turn by hardening the flow. Returns false, and changes nothing, if it's short of the
// sea.
pub fn Game.harden(edit self) -> Bool {
  spec before = old self
  claim result == (not before.is_over() and any i in before.flow { before.tiles[i].elevation <= 0 })
  claim if result {
    @tiles == after_turn(before.tiles, before.flow) and @history == before.history + [before.flow]
  } else {
    identical(self, before)
  }

  claim if result { @flow == [before.flow[0]] }

  if not @can_harden() { return false }
  @end_turn(copy @flow)
  true
}

// Ends the turn with no eruption. Returns false if the game is over.
pub fn Game.sleep(edit self) -> Bool {
  spec before = old self
  claim result == not before.is_over()
  claim if result {
    @tiles == after_turn(before.tiles, []) and @history == before.history + [List<Int>()]
  } else {
    identical(self, before)
  }

  claim if result { @flow == [before.flow[0]] }

  if @is_over() { return false }
  @end_turn([])
  true
}

fn Game.end_turn(edit self, take covered: List<Int>) {
  require not @is_over()
  proved require covered.is_empty() or may_harden(@tiles, covered, @supply())

  @tiles = after_turn(@tiles, covered)
  @history.push(covered)
  @flow = [@flow[0]]
  @poured = []
}

// The game as it stood when this turn began.
pub fn Game.without_flow(self) -> Game {
  claim result.tiles == @tiles and result.history == @history and result.supplies == @supplies

  Game { ..self, flow: [@flow[0]], poured: [] }
}

// The island as it stood after this many turns.
pub fn Game.tiles_after(self, turns: Int) -> List<Tile> {
  claim result == island_after(@first_tiles, @history[..turns])

  var tiles = @first_tiles
  for covered in @history[..turns] { tiles = after_turn(tiles, covered) }
  tiles
}

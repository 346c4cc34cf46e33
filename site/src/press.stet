// A press on the island, from its start to each way that it ends, in that order. press.tests has
// clicks and taps, and interruptions.tests has all that cuts a press short.
import ./drag { Drag }
import ./looking
import ./paint/aim
import ./paint/camera { Point }
import ./play
import ./pointer { Pointer }

// The pointer is as it was last heard.
data Press { pointer: Pointer, phase: Phase }

type Phase =
  // It picks its first tile if it's let go there. If it leaves, it pours along this trail.
  | waiting(first: FirstTile, trail: List<Point>)
  // This too picks its first tile if it's let go there. If it leaves, it's a pinch.
  | second_finger(first: FirstTile)
  // It lays tiles as it goes, and picks none when it's let go.
  | pouring(Drag)
  // It does nothing more. But it's still held, so another finger would make a pinch.
  | called_off

data FirstTile { index: Int, had_hollow_embers: Bool }

// This is only ever replaced whole. Code that edited it in place made a long drag 10 to 20% slower.
var held: Press? = none

pub fn start(pointer: Pointer) {
  point_at(pointer)
  @held = Press { pointer, phase: first_phase(pointer) }
}

fn first_phase(pointer: Pointer) -> Phase {
  index = looking.pointed else return :called_off
  first = FirstTile { index, had_hollow_embers: play.hollow_ember_tiles.has(index) }
  if pointer.is_finger and @held is not none { return :second_finger(first) }

  // A finger may be the start of a pinch. A press that asks to lift a tile, or to move the last
  // one, may be the start of a drag.
  if pointer.is_finger or play.game.flow.has(index) or play.game.lacks_lava_for(index) {
    return :waiting(first, [pointer.point()])
  }

  play.lay(index)
  :pouring(Drag())
}

// Any pointer has moved through these positions in the window, whether or not it's pressed.
pub fn move(pointer: Pointer, positions: [Point]) {
  call_off_if_scrolled(pointer)
  for position in positions { slide_to(Pointer { ..pointer, position }) }
}

fn slide_to(pointer: Pointer) {
  point_at(pointer)
  press = @held else return
  if press.pointer.id != pointer.id { return }
  @held = Press { pointer, phase: next_phase(press.phase, press.pointer.point(), pointer.point()) }
}

fn next_phase(phase: Phase, from: Point, to: Point) -> Phase {
  match phase {
    :waiting(first, trail) if looking.pointed == first.index => :waiting(first, trail + [to])
    :waiting(first, trail) => {
      lay_first(first)
      pour_along(Drag(), trail + [to])
    }
    :second_finger(first) if looking.pointed == first.index => phase
    :second_finger(_) | :called_off => :called_off
    :pouring(drag) => pour_along(drag, [from, to])
  }
}

fn point_at(pointer: Pointer) {
  looking.point_at(aim.tile_picked_at(looking.scene, pointer.point()))
}

fn lay_first(first: FirstTile) {
  if not play.game.flow.has(first.index) { play.lay(first.index) }
}

fn pour_along(take drag: Drag, path: [Point]) -> Phase {
  drag.pour_along(path)
  :pouring(drag)
}

// changes.stet calls this when a turn ends, a move is undone or a new game begins.
pub fn call_off() {
  if @held is some(press) { @held = Press { ..press, phase: :called_off } }
}

// A scroll that puts another tile under a press mustn't pick the first, or make a drag of it.
fn call_off_if_scrolled(now: Pointer) {
  press = @held else return
  if press.phase is :pouring(drag) and drag.is_under_way() { return }
  (before, after) = (press.pointer.point(), now.point_under(press.pointer.position))
  if aim.tile_picked_at(looking.scene, before) != aim.tile_picked_at(looking.scene, after) {
    call_off()
  }
}

pub fn let_go(pointer: Pointer) {
  call_off_if_scrolled(pointer)
  if @held?.pointer.id != pointer.id { return }

  // The pointer may have gone further since its last move.
  if @held?.pointer.position != pointer.position { slide_to(pointer) }
  if @held?.phase is some(:waiting(first, _) | :second_finger(first)) { pick_first(first) }
  @held = none
}

fn pick_first(first: FirstTile) {
  // Enter or another tab can change the game under a press, which wasn't meant to move a tile.
  if play.hollow_ember_tiles.has(first.index) and not first.had_hollow_embers {
    play.refuse(first.index)
  } else {
    play.choose(first.index)
  }
}

// The canvas would go on hearing a press from behind a dialog, so opening one calls this. A
// finger's first tile is laid, as a mouse's has been already.
pub fn end_for_dialog() {
  if @held?.phase is some(:waiting(first, _)) { lay_first(first) }
  @held = none
}

// The browser has taken the touch for itself, as it does to zoom.
pub fn cancel() { @held = none }

// The page has lost this pointer, and won't hear it let go.
pub fn lose(id: Int) {
  if @held?.pointer.id == id { @held = none }
}

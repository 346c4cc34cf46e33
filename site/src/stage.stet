// The canvas, and what the pointer does on it.
import browser
import ./future
import ./keys
import ./lens
import ./paint/aim
import ./paint/camera { Camera, Point }
import ./paint/painter { Painter }
import ./paint/scene { Scene }
import ./play
import ./rules/way { way_to }

// A press that hasn't ended. If it ends without leaving `to_pick`, it picks that tile.
data Stroke {
  pointer: Int,
  to_pick: Int?,
  can_pour: Bool,
  // Whether the last tile could move there when the press began.
  is_on_landing: Bool,
  // Where in the window the pointer was last heard.
  position: Point,
  // Where the pointer has been since it last poured.
  trail: List<Point>,
  crossed: List<Int> = [],
  // Whether it has been refused a tile since it last laid one.
  is_stalled: Bool = false,
}

var stroke: Stroke? = none

// The journal as follow_game last saw it.
var followed = play.journal

// The end of a turn or an Undo calls off a press, whichever key, button or tab it came from.
task follow_game {
  restart on play.journal

  if not play.journal.carries_on(@followed) { call_off() }
  @followed = play.journal
}

// The press does nothing more, but it's still held, so another finger would make a pinch.
fn call_off() {
  if @stroke is some(held) { @stroke = Stroke { ..held, to_pick: none, can_pour: false } }
}

live openings = play.game.openings()
live landings = play.game.landings()

live scene = Scene {
  lens: lens.chosen,
  tiles: play.shown_tiles,
  turns_done: play.shown_turn,
  flow: play.game.flow,
  openings: @openings,
  last_tile: play.game.last_tile(),
  landings: @landings,
  pointed: play.pointed,
}

// The pointer goes by the scene alone. So it does the same in the Future view, and a drag doesn't
// work out the future for each tile that it lays.
live picture = Scene { ..@scene, future: future.shown }

fn position_of(event: PointerEvent) -> Point { Point(event.client_x, event.client_y) }

// A page that's busy hears one event for several positions. This gives them all, oldest first.
fn recorded_positions(event: PointerEvent) -> List<Point> {
  recorded = coalesced_events(event) else []
  if recorded.is_empty() { return [position_of(event)] }
  recorded.map(it => Point(it.client_x, it.client_y))
}

// A browser only offers these to a page that's served securely.
fn coalesced_events(event: PointerEvent) -> List<browser.PointerEvent>? {
  original = try (try browser.event_of(event.handle)).as<browser.PointerEvent>()
  if original.supports("getCoalescedEvents") { original.get_coalesced_events() } else { none }
}

// The point of the picture that's at this position in the window, at the time of the event.
fn point_of(position: Point, event: PointerEvent) -> Point {
  on_canvas = position.moved(event.x - event.client_x, event.y - event.client_y)
  Camera { width: event.width, height: event.height }.to_picture(on_canvas)
}

fn press(event: PointerEvent) {
  if event.button != 0 { return }
  at = point_of(position_of(event), event)
  play.point_at(aim.tile_at(@scene, at))
  is_second_finger = event.touch and @stroke is not none
  can_pour = play.pointed is not none and not is_second_finger
  is_on_landing = play.pointed is some(index) and @landings.has(index)
  @stroke = Stroke {
    pointer: event.id,
    to_pick: play.pointed,
    can_pour,
    is_on_landing,
    position: position_of(event),
    trail: [at],
  }

  // A finger has to wait, since it may be the start of a pinch. So does any press that asks to move
  // the last tile, since it may be the start of a drag.
  asks_to_move = play.pointed is some(index) and play.game.lacks_lava_for(index)
  if not event.touch and not asks_to_move { lay_first_tile() }
}

// A scroll that puts another tile under a press mustn't pick the first, or make a drag of it.
fn call_off_if_scrolled(event: PointerEvent) {
  held = @stroke else return
  is_drag = held.crossed.size > 1
  (before, now) = (held.trail[held.trail.size - 1], point_of(held.position, event))
  if not is_drag and aim.tile_at(@scene, now) != aim.tile_at(@scene, before) { call_off() }
}

fn move(event: PointerEvent) {
  call_off_if_scrolled(event)
  for position in recorded_positions(event) { move_to(position, event) }
}

fn move_to(position: Point, event: PointerEvent) {
  at = point_of(position, event)
  play.point_at(aim.tile_at(@scene, at))
  var held = @stroke else return
  if held.pointer != event.id { return }
  held.position = position
  held.trail.push(at)
  if held.to_pick is none or held.to_pick != play.pointed {
    if held.can_pour {
      lay_first_tile()
      pour_along_trail(edit held)
    }

    held.to_pick = none
    held.trail = [at]
  }

  @stroke = held
}

fn lay_first_tile() {
  held = @stroke else return
  first = held.to_pick else return
  if play.game.flow.has(first) { return }
  @stroke = Stroke { ..held, to_pick: none }
  play.lay(first)
}

fn pour_along_trail(edit held: Stroke) {
  trail = copy held.trail
  pour_at(edit held, trail[0])
  for i in 1..trail.size {
    for point in aim.points_along(@scene.tiles, trail[i - 1], trail[i]) {
      pour_at(edit held, point)
    }
  }
}

fn pour_at(edit held: Stroke, point: Point) {
  shown = camera.tile_at(@scene.tiles, point) else return
  if not held.crossed.has(shown) { held.crossed.push(shown) }
  target = aim.target_at(@scene, point) else return
  if play.game.flow.has(target) { return }
  if way_to(play.game, held.crossed, target) is some(way) {
    for index in way { play.lay(index) }
    held.is_stalled = false
  } else if not held.is_stalled {
    play.lay(target)  // This is refused, and says why.
    held.is_stalled = true
  }
}

fn release(event: PointerEvent) {
  call_off_if_scrolled(event)

  // The pointer may have gone further since its last move.
  if @stroke is some(held) and held.pointer == event.id and held.position != position_of(event) {
    move_to(position_of(event), event)
  }

  held = @stroke else return
  if held.pointer != event.id { return }
  @stroke = none
  target = held.to_pick else return

  // Enter or another tab can change the game under a press, which wasn't meant to move a tile.
  if @landings.has(target) and not held.is_on_landing {
    play.lay(target)
  } else {
    play.choose(target)
  }
}

// The canvas would go on hearing a press from behind a dialog, so opening one calls this.
pub fn end_drag() {
  // A finger's first tile has been waiting, where a mouse's is laid already.
  if @stroke is some(held) and held.can_pour { lay_first_tile() }
  @stroke = none
}

fn animate(canvas: HTMLCanvasElement) {
  var artist = Painter(canvas) else return
  loop {
    now = await Window.next_frame()
    is_still = Window.matches_media("(prefers-reduced-motion: reduce)")
    artist.paint(@picture, if is_still { none } else { now / 1000.0 })
  }
}

pub view Island() {
  <canvas
    id="island"
    role="application"
    tabindex="0"
    aria-label="The island. The arrows move over it, and Enter lays lava."
    class.can-pour={play.pointed is some(index) and (@openings.has(index) or @landings.has(index))}
    on.mount={await animate(element)}
    on.keydown={keys.press_on_island(event)}
    on.pointerdown={press(event)}
    on.pointermove={move(event)}
    on.pointerup={release(event)}
    on.pointercancel={@stroke = none}
    on.lostpointercapture={if @stroke?.pointer == event.id { @stroke = none }}
    on.pointerleave={if not event.touch { play.point_at(none) }}
  ></canvas>
}

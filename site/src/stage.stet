// The canvas, and what the pointer does on it.
import browser
import ./keys
import ./lens
import ./paint/aim
import ./paint/camera { Camera, Point }
import ./paint/painter { Painter }
import ./paint/scene { Scene }
import ./play

// A press that hasn't ended. If it ends without leaving `to_pick`, it lays or lifts that tile.
data Stroke { pointer: Int, at: Point, to_pick: Int?, can_pour: Bool }

var stroke: Stroke? = none

live openings = play.game.openings()

live scene = Scene {
  lens: lens.chosen,
  tiles: play.shown_tiles,
  turns_done: play.shown_turn,
  flow: play.game.flow,
  openings: @openings,
  pointed: play.pointed,
}

fn point_of(event: PointerEvent) -> Point {
  Camera { width: event.width, height: event.height }.to_picture(Point { x: event.x, y: event.y })
}

fn press(event: PointerEvent) {
  if event.button != 0 { return }
  at = point_of(event)
  play.point_at(aim.tile_at(@scene, at))
  is_second_finger = event.touch and @stroke is not none
  can_pour = play.pointed is not none and not is_second_finger
  @stroke = Stroke { pointer: event.id, at, to_pick: play.pointed, can_pour }

  // A finger has to wait, since it may be the start of a pinch.
  if not event.touch { lay_first_tile() }
}

fn move(event: PointerEvent) {
  at = point_of(event)
  play.point_at(aim.tile_at(@scene, at))
  held = @stroke else return
  if held.pointer != event.id { return }
  if held.to_pick is some(first) and first == play.pointed { return }
  if held.can_pour {
    lay_first_tile()
    pour_along(held.at, at)
  }

  @stroke = Stroke { ..held, at, to_pick: none }
}

fn lay_first_tile() {
  held = @stroke else return
  first = held.to_pick else return
  if play.game.flow.has(first) { return }
  @stroke = Stroke { ..held, to_pick: none }
  play.lay(first)
}

// A quick drag skips over tiles between two events, so this visits the points between them.
fn pour_along(from: Point, to: Point) {
  steps = (from.distance(to) * 8.0).ceil().to_int_clamped(1, 200)
  for step in 1..=steps {
    point = from.toward(to, F64(step) / F64(steps))
    if aim.opening_at(@scene, point) is some(target) { play.lay(target) }
  }
}

fn release(event: PointerEvent) {
  held = @stroke else return
  if held.pointer != event.id { return }
  @stroke = none
  if held.to_pick is some(target) { play.lay_or_lift(target) }
}

fn animate(canvas: HTMLCanvasElement) {
  var artist = Painter(canvas) else return
  loop {
    now = await Window.next_frame()
    is_still = Window.matches_media("(prefers-reduced-motion: reduce)")
    artist.paint(@scene, if is_still { none } else { now / 1000.0 })
  }
}

pub view Island() {
  <canvas
    id="island"
    role="application"
    tabindex="0"
    aria-label="The island. The arrows move over it, and Enter lays lava."
    class.can-pour={play.pointed is some(index) and @openings.has(index)}
    on.mount={await animate(element)}
    on.keydown={keys.press_on_island(event)}
    on.pointerdown={press(event)}
    on.pointermove={move(event)}
    on.pointerup={release(event)}
    on.pointercancel={@stroke = none}
    on.lostpointercapture={if @stroke?.pointer == event.id { @stroke = none }}
    on.pointerleave={if not event.touch { play.point_at(none) }}
  ></canvas>
}

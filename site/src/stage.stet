// The canvas, and what the pointer does on it.
import browser
import ./keys
import ./lens
import ./paint/aim
import ./paint/camera { Camera, Point }
import ./paint/painter { Painter }
import ./paint/scene { Scene }
import ./play

// A press that hasn't ended. If it began on lava and ends there without leaving, it lifts that
// tile.
data Stroke { pointer: Int, at: Point, to_lift: Int? }

var stroke: Stroke? = none

live openings = play.game.openings()

live scene = Scene {
  lens: lens.chosen,
  tiles: play.shown_tiles,
  turns_done: play.shown_turn,
  flow: play.game.flow,
  openings: @openings,
  pointed: play.pointed,
}

fn point_of(event: PointerEvent) -> Point {
  Camera { width: event.width, height: event.height }.to_picture(Point { x: event.x, y: event.y })
}

fn press(event: PointerEvent) {
  if event.button != 0 { return }
  at = point_of(event)
  play.point_at(aim.tile_at(@scene, at))
  target = play.pointed else return
  is_molten = play.game.flow.has(target)
  @stroke = Stroke { pointer: event.id, at, to_lift: if is_molten { target } else { none } }
  if not is_molten { play.lay(target) }
}

fn move(event: PointerEvent) {
  at = point_of(event)
  play.point_at(aim.tile_at(@scene, at))
  held = @stroke else return
  if held.pointer != event.id { return }
  @stroke = Stroke {
    ..held,
    at,
    to_lift: if held.to_lift == play.pointed { held.to_lift } else { none },
  }

  pour_along(held.at, at)
}

// A quick drag skips over tiles between two events, so this visits the points between them.
fn pour_along(from: Point, to: Point) {
  steps = (from.distance(to) * 8.0).ceil().to_int_clamped(1, 200)
  for step in 1..=steps {
    point = from.toward(to, F64(step) / F64(steps))
    if aim.opening_at(@scene, point) is some(target) { play.lay(target) }
  }
}

fn release(event: PointerEvent) {
  held = @stroke else return
  if held.pointer != event.id { return }
  @stroke = none
  if held.to_lift is some(target) { play.lift(target) }
}

fn animate(canvas: HTMLCanvasElement) {
  var artist = Painter(canvas) else return
  loop {
    now = await Window.next_frame()
    is_still = Window.matches_media("(prefers-reduced-motion: reduce)")
    artist.paint(@scene, if is_still { none } else { now / 1000.0 })
  }
}

pub view Island() {
  <canvas
    id="island"
    role="application"
    tabindex="0"
    aria-label="The island. The arrows move over it, and Enter lays lava."
    class.can-pour={play.pointed is some(index) and @openings.has(index)}
    on.mount={await animate(element)}
    on.keydown={keys.press_on_island(event)}
    on.pointerdown={press(event)}
    on.pointermove={move(event)}
    on.pointerup={release(event)}
    on.pointercancel={@stroke = none}
    on.lostpointercapture={if @stroke?.pointer == event.id { @stroke = none }}
    on.pointerleave={if not event.touch { play.point_at(none) }}
  ></canvas>
}

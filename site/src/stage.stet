// The canvas. It keeps the island painted, and hands its events to press.stet and keys.stet.
import browser
import ./future
import ./keys
import ./looking
import ./paint/painter { Painter }
import ./paint/scene { Scene }
import ./play
import ./pointer { Pointer, recorded_positions }
import ./press

live picture = Scene { ..looking.scene, future: future.shown_island }

live is_over_embers = looking.pointed is some(index)
  and (play.ember_tiles.has(index) or play.hollow_ember_tiles.has(index))

pub view Island() {
  <canvas
    id="island"
    role="application"
    tabindex="0"
    aria-label="The island. The arrows move over it, and Enter lays lava."
    class.can-pour={@is_over_embers}
    on.mount={await animate(element)}
    on.keydown={keys.press_on_island(event)}
    on.pointerdown={if event.button == 0 { press.start(Pointer(event)) }}
    on.pointermove={press.move(Pointer(event), recorded_positions(event))}
    on.pointerup={press.let_go(Pointer(event))}
    on.pointercancel={press.cancel()}
    on.lostpointercapture={press.lose(event.id)}
    on.pointerleave={if not event.touch { looking.point_at(none) }}
  ></canvas>
}

fn animate(canvas: HTMLCanvasElement) {
  var artist = Painter(canvas) else return
  loop {
    now = await Window.next_frame()
    is_still = Window.matches_media("(prefers-reduced-motion: reduce)")
    artist.paint(@picture, if is_still { none } else { now / 1000.0 })
  }
}

// Reads the browser's pointer events, and finds the point of the picture that each is at.
import browser
import ./paint/camera { Camera, Point }

// A mouse, a pen or a finger, at one moment.
pub data Pointer {
  id: Int,
  is_finger: Bool,
  // These two are in the window's pixels. A scroll moves the canvas, and not the pointer.
  position: Point,
  canvas_corner: Point,
  camera: Camera,
}

pub fn Pointer.new(event: PointerEvent) -> Pointer {
  Pointer {
    id: event.id,
    is_finger: event.touch,
    position: Point(event.client_x, event.client_y),
    canvas_corner: Point(event.client_x - event.x, event.client_y - event.y),
    camera: Camera { width: event.width, height: event.height },
  }
}

pub fn Pointer.point(self) -> Point { @point_under(@position) }

// The point of the picture that's at any position in the window, at this moment.
pub fn Pointer.point_under(self, position: Point) -> Point {
  @camera.to_picture(position.moved(-@canvas_corner.x, -@canvas_corner.y))
}

// A page that's busy hears one event for several positions. This gives them all, oldest first.
pub fn recorded_positions(event: PointerEvent) -> List<Point> {
  recorded = coalesced_events(event) else []
  if recorded.is_empty() { return [Point(event.client_x, event.client_y)] }
  recorded.map(it => Point(it.client_x, it.client_y))
}

// A browser only offers these to a page that's served securely.
fn coalesced_events(event: PointerEvent) -> List<browser.PointerEvent>? {
  original = try (try browser.event_of(event.handle)).as<browser.PointerEvent>()
  if original.supports("getCoalescedEvents") { original.get_coalesced_events() } else { none }
}

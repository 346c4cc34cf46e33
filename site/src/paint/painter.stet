// Keeps a canvas showing the island.
import browser
import ./brush { Pen }
import ./camera { Camera }
import ./land
import ./lava
import ./lenses
import ./marks
import ./passage { Passage }
import ./scene { Scene }
import ./sea
import ./wildlife { Creature }

// The land has thousands of strokes and seldom changes, so it's kept on a canvas of its own.
pub type Painter {
  pen: Pen,
  land_pen: Pen,
  scene: Scene = Scene {},
  creatures: List<Creature> = [],
  passage: Passage? = none,
}

pub fn Painter.new(canvas: HTMLCanvasElement) -> Painter? {
  pen = try canvas.get_context("2d")
  land_canvas = document.create_element("canvas")

  // A canvas comes back blank when the browser restarts its graphics. One that's the wrong size is
  // painted again in the next frame.
  land_canvas.on_contextrestored(_ => land_canvas.width = 0)
  Painter { pen, land_pen: try land_canvas.get_context("2d") }
}

// Paints one frame. With no time, for someone who prefers less motion, the picture is a still.
pub fn Painter.paint(edit self, scene: Scene, time: F64?) {
  width = pixels(@pen.canvas.client_width)
  height = pixels(@pen.canvas.client_height)
  is_resized = (width, height) != (@land_pen.canvas.width, @land_pen.canvas.height)
  if is_resized or @passage is not none or not scene.has_same_land(@scene) {
    @follow(scene, time)
    wipe(@land_pen, width, height)
    land.paint(@land_pen, scene, @passage)
  }

  seconds = time else 0.0
  wipe(@pen, width, height)
  sea.paint(@pen, scene.tiles, seconds)
  @copy_land()
  if scene.shows_lava() {
    lava.paint_stream(@pen, scene, seconds)
  } else {
    lava.paint_rims(@pen, scene, seconds)
  }

  lava.paint_fumes(@pen, scene, seconds)
  if scene.lens.is_chart() {
    lenses.paint_numbers(@pen, scene)
  } else {
    wildlife.paint(@pen, @creatures, seconds)
  }

  if @passage is some(passage) { passage.paint_seeds(@pen) }
  marks.paint(@pen, scene, seconds)
}

fn Painter.follow(edit self, scene: Scene, time: F64?) {
  @passage = @next_passage(scene, time)
  planted = scene.planted()
  if planted != @scene.planted() { @creatures = wildlife.census(planted) }
  @scene = scene
}

// Only a step of one turn forward is played out. Any other change, such as Undo, shows at once, and
// so does all of the future.
fn Painter.next_passage(self, scene: Scene, time: F64?) -> Passage? {
  seconds = try time
  if scene.future is not none { return none }
  if scene.tiles == @scene.tiles { return (try @passage).at(seconds) }
  if @scene.tiles.is_empty() or scene.turns_done != @scene.turns_done + 1 { return none }
  Passage(@scene.tiles, scene.tiles, seconds)
}

fn Painter.copy_land(self) {
  @pen.save()
  @pen.reset_transform()
  @pen.draw_image(@land_pen.canvas, 0, 0)
  @pen.restore()
}

// More than two pixels to a point costs frames, and shows nothing more. A canvas with no pixels at
// all can't be copied.
fn pixels(length: Int) -> Int {
  (F64(length) * min(window.device_pixel_ratio, 2.0)).to_int_clamped(low: 1)
}

// Leaves the canvas blank at this size, with its pen ready to draw in the picture's own units.
fn wipe(pen: Pen, width: Int, height: Int) {
  if pen.canvas.width != width { pen.canvas.width = width }
  if pen.canvas.height != height { pen.canvas.height = height }
  pen.reset_transform()
  pen.clear_rect(0, 0, width, height)
  view = Camera { width: F64(width), height: F64(height) }
  pen.set_transform(view.scale(), 0, 0, view.scale(), view.width / 2.0, view.height / 2.0)
  pen.line_cap = :round
  pen.line_join = :round
}

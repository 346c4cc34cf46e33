// Writing on the picture. It's behind a port so that a test can read it.
import browser
import ./brush { Pen }
import ./camera { Point }

pub port Lettering {
  // Faint writing is smaller and dimmer.
  write(pen: Pen, text: Str, middle: Point, is_faint: Bool)
}

pub data CanvasLettering {}

pub CanvasLettering is Lettering {
  fn write(self, pen: Pen, text: Str, middle: Point, is_faint: Bool) {
    pen.save()
    pen.translate(middle.x, middle.y)
    if is_faint {
      pen.scale(0.7, 0.7)
      pen.global_alpha = 0.6
    }

    // A browser won't use a font that's less than a pixel high, as this is in the picture's units.
    pen.scale(0.01, 0.01)
    pen.font = "700 32px system-ui, sans-serif"
    pen.text_align = :center
    pen.line_width = 8
    pen.stroke_style = "#10202c"
    pen.stroke_text(text, 0, 4)
    pen.fill_style = "#ffffff"
    pen.fill_text(text, 0, 4)
    pen.restore()
  }
}

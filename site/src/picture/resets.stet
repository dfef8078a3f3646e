// A browser that resets its graphics gives each canvas back blank, with its pen as new.
import browser
import ./pen { Pen, pen_for }

// Whatever draws has to start again when this changes.
pub var wiped_canvases = 0

pub fn note_wiped_canvas() { @wiped_canvases += 1 }

// This is `pen_for` for a canvas's `on.mount`. It sets the pen up again after each reset.
pub fn lasting_pen_for(canvas: HTMLCanvasElement) -> Pen? {
  canvas.on_contextrestored(_ => {
    _ = pen_for(canvas)
    note_wiped_canvas()
  })

  pen_for(canvas)
}

// Every canvas is made here, so that it outlasts a reset of the browser's graphics. A reset gives
// each one back blank, with its pen as new.
import browser
import ./layout
import ./pen { Pen, pen_for }

// Everything on the page is drawn again when this changes.
var wiped_canvases = 0

// These are off the page. Each is painted once, and copied for every frame that shows it.
var paintings = Map<Text, HTMLCanvasElement>()

// A canvas on the page. `shows` stands for all that's in the picture, and `on.draw` is called
// whenever that changes, and after a reset.
pub view Canvas<T: Copy + Equal>(shows: T, on.draw: Pen, ...canvas) {
  var pen: Pen? = none

  fn mount(canvas: HTMLCanvasElement) {
    @pen = pen_for(canvas)
    canvas.on_contextrestored(_ => {
      @pen = pen_for(canvas)
      @wiped_canvases += 1
    })
  }

  task draw {
    restart on @pen, @wiped_canvases, shows

    if @pen is some(pen) { on.draw(pen) }
  }

  <canvas on.mount={mount(element)} ...></canvas>
}

// Covers the picture with the painting of this name, and calls `paint` only if there's none yet.
pub fn draw_painting(pen: Pen, name: Str, paint: fn(Pen)) {
  if not @paintings.has(name) {
    blank = document.create_element("canvas")
    if pen_for(blank) is some(own_pen) { paint(own_pen) }
    @paintings[name] = blank
  }

  if @paintings.get(name) is some(painting) {
    pen.draw_image(painting, 0, 0, layout.width, layout.height)
  }
}

// A reset wipes every painting, so the first one that hears of it has them all forgotten. A task's
// listeners go when it restarts, so the others can't then throw away the fresh paintings.
task forget_wiped_paintings {
  restart on @paintings

  for _, painting in @paintings {
    painting.on_contextrestored(_ => {
      @paintings.clear()
      @wiped_canvases += 1
    })
  }
}

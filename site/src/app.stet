import browser
import ./picture/layout
import ./picture/mountain
import ./picture/pen { pen_for }
import ./rules/peaks { Peak }

var peak = Peak.larch

fn show(canvas: HTMLCanvasElement) {
  pen = pen_for(canvas) else return
  pen.draw_image(mountain.paint(@peak), 0, 0, layout.width, layout.height)
}

view Page() {
  <main>
    <canvas key={@peak} role="img" aria-label={@peak.title} on.mount={show(element)}></canvas>
    for choice in Peak.all {
      <button on.click={@peak = choice}>{choice.title}</button>
    }
  </main>
}

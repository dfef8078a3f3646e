// The mountain that's played on.
import browser
import icons { Icon }
import ./game
import ./picture/climbing { draw_climb }
import ./picture/mountain
import ./picture/pen { Pen, pen_for }

pub view Stage() {
  var pen: Pen? = none

  task draw {
    restart on @pen, game.peak, game.progress, game.climb.turns_owed

    if @pen is some(pen) { draw_frame(pen) }
  }

  // A turn can't wait for the finger to lift, but a start has to, since the touch may be a scroll.
  <div class="stage" role="presentation" data-phase={game.phase.name} on.click={game.start()}>
    <canvas
      id="mountain"
      role="img"
      aria-label="{game.peak.title}, with the crew heading {game.climb.next_heading().name}"
      on.mount={@pen = pen_for(element)}
      on.pointerdown={if event.button == 0 { game.turn() }}
    ></canvas>
    if game.phase == :ready { <p class="caption">"Tap the mountain to start"</p> }
    if game.is_paused {
      <button class="plain curtain" on.click={game.resume()}>
        <span><Icon name={icons.play}/>"Carry on"</span>
      </button>
    }
  </div>
}

fn draw_frame(pen: Pen) {
  mountain.draw(pen, game.peak)
  draw_climb(pen, game.climb, game.progress)
}

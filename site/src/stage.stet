// The mountain that's played on.
import icons { Icon }
import ./game
import ./picture/canvases { Canvas }
import ./picture/climbing { draw_climb }
import ./picture/mountain
import ./picture/path { draw_old_line }
import ./picture/pen { Pen }
import ./picture/summer { draw_day }
import ./rules/season { month_names }

pub view Stage() {
  // Whatever changes the picture changes one of these too.
  live scene = (game.peak, game.progress, game.climb.turns_owed, game.day, game.dashed_line)

  // A turn can't wait for the finger to lift, but a start has to, since the touch may be a scroll.
  <div class="stage" role="presentation" data-phase={game.phase.name} on.click={game.start()}>
    <Canvas
      id="mountain"
      role="img"
      aria-label={description()}
      shows={@scene}
      on.draw={draw_frame(value)}
      on.pointerdown={if event.button == 0 { game.turn() }}
    />
    if game.phase is :ready | :waiting { <p class="caption">"Tap the mountain to start"</p> }
    if game.phase == :climbing and game.climb.trail.hairpins() == 0 {
      <p class="caption">"Tap or press Space to turn"</p>
    }
    if game.phase == :summit { <p class="caption">"The trail is open!"</p> }
    if game.day is some(day) {
      <p class="caption">
        {month_names[day.month]} if day.storm > 0.0 { " storm" }
      </p>
    }
    if game.is_paused {
      <button class="plain curtain" on.click={game.resume()}>
        <span><Icon name={icons.play}/>"Carry on"</span>
      </button>
    }
  </div>
}

fn draw_frame(pen: Pen) {
  mountain.draw(pen, game.peak)
  if game.state is :season(report) and game.day is some(day) {
    outcome = report.outcome
    walks = outcome.season.months[day.month].walks
    draw_day(pen, day, walks, outcome.surveys[day.month], outcome.surveys[day.month + 1])
  } else {
    if game.dashed_line is some(columns) { draw_old_line(pen, columns) }
    kept_stones = game.rework?.kept.rockfall.dislodged() else 0
    draw_climb(pen, game.climb, game.progress, kept_stones)
  }
}

fn description() -> Text {
  heading = match game.phase {
    :waiting => game.climb.trail.heading()
    :ready | :climbing => game.climb.next_heading()
    else => return "{game.peak.title}, with the finished trail"
  }

  "{game.peak.title}, with the crew heading {heading.name}"
}

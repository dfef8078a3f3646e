// The end of a game: the maps from before and after the season, and the score.
import icons { Icon }
import page
import extra/gestures { Pointers }
import extra/zoomable { Zoom, Zoomable }
import ./bend { BendCost, KeepOldTrail }
import ./figures { Fates, Shirt, Stars, StoneCount }
import ./game { Outcome }
import ./picture/canvases { Canvas }
import ./picture/colors { bend_color, gully_bank_color, gully_color, track_color }
import ./picture/layout { Point }
import ./picture/map { closest_bend, draw_survey }
import ./picture/mountain
import ./picture/pen { Pen, wash }
import ./rules/bends { Bend }
import ./rules/hikers { Kind }
import ./rules/score { Score, corners_cut, star_scores, stars_for, worst_harm }
import ./rules/season { Season }
import ./rules/survey { Survey }

// The two maps zoom and pan together.
pub view Maps(outcome: Outcome, chosen_bend: Int) {
  var zoom = Zoom()

  <div class="maps">
    <Map
      id="before"
      title="Before"
      when="the first hiker"
      survey={outcome.first()}
      zoom={edit @zoom}
    />
    <Map
      id="after"
      title="After"
      when="the last storm"
      survey={outcome.last()}
      chosen={outcome.bends[chosen_bend]}
      on.tap={game.choose_bend(closest_bend(outcome.season.trail, outcome.bends, value))}
      zoom={edit @zoom}
    />
  </div>
}

view Map(
  id: HtmlName,
  title: Str,
  when: Str,
  survey: Survey,
  edit zoom: Zoom,
  chosen: read Bend? = none,
  on.tap: Point,
) {
  var pointers = Pointers()
  live scene: (read Survey, read Bend?) = (survey, chosen)

  fn lift(event: PointerEvent) {
    if not @pointers.lift(in_window(event)) { return }
    box = page.rect("#{id}") else return
    scale = layout.width / box.width
    on.tap(Point { x: (event.client_x - box.x) * scale, y: (event.client_y - box.y) * scale })
  }

  // The zoomable frame takes the pointer once it's down, so the canvas hears only the press.
  <figure
    on.pointermove={_ = @pointers.move(in_window(event))}
    on.pointerup={lift(event)}
    on.pointercancel={@pointers.cancel(event)}
  >
    <figcaption><b>{title}</b>" {when}"</figcaption>
    <Zoomable label="{title} map" zoom={edit @zoom} most={4.0}>
      <Canvas
        id={id}
        role="img"
        aria-label="{title}: {survey.score.percent()}% of the trail is in use"
        shows={@scene}
        on.draw={draw_map(value, survey, chosen)}
        on.pointerdown={if event.button == 0 { @pointers.press(in_window(event)) }}
      />
    </Zoomable>
  </figure>
}

// A press and its moves are heard by different elements, so both are measured from the window.
fn in_window(event: PointerEvent) -> PointerEvent {
  PointerEvent { ..event, x: event.client_x, y: event.client_y }
}

// A thin haze over the mountain makes the trail stand out.
fn draw_map(pen: Pen, survey: Survey, chosen: read Bend?) {
  mountain.draw(pen, game.peak)
  wash(pen, 60.0, "#f4ead200", 160.0, "#f4ead240")
  draw_survey(pen, survey, chosen)
}

pub view Report(report: game.Report) {
  live score = report.outcome.last().score

  <div class="verdict">
    <h2 tabindex="-1" autofocus>
      <b>"{@score.percent()}%"</b>" of your trail on {game.peak.title} is still in use"
    </h2>
    <p class="rating">
      <Stars count={stars_for(@score.percent())}/><span>{next_star(@score)}</span>
      if report.rework is some(rework) {
        <span class="badge">{comparison(@score, rework.previous.last().score)}</span>
      }
      if report.is_new_best { <span class="badge warning">"New best"</span> }
    </p>
  </div>
  <BendCost bends={report.outcome.bends} chosen={report.chosen_bend}/>
  if report.rework is not none { <KeepOldTrail/> }
  <p class="lead">{advice(report.outcome)}</p>
  <div class="row">
    <button class="primary" on.click={game.choose(game.peak)}>
      <Icon name={icons.rotate_ccw}/>"Try again"
    </button>
    <button on.click={game.choose(game.peak.next())}>
      <Icon name={icons.mountain}/>"Next mountain"
    </button>
  </div>
  <div><Fates score={@score}/><Marks/></div>
  <StoneCount rockfall={report.outcome.last().rockfall}/>
  <Cutters season={report.outcome.season}/>
}

// The key to what's on the map besides the trail.
view Marks() {
  <ul class="marks">
    <li><i style.background-color={track_color}></i>"Hikers' tracks"</li>
    <li>
      <i
        class="gully"
        style.background-color={gully_color}
        style.border-color={gully_bank_color}
      ></i>
      "Gullies"
    </li>
    <li><i class="outline" style.border-color={bend_color}></i>"Chosen bend"</li>
  </ul>
}

view Cutters(season: Season) {
  <div class="group">
    <h3>"Corners cut per hiker"</h3>
    <dl class="cutters">
      for kind in Kind.all {
        <div>
          <dt><Shirt kind={kind}/>{kind.label}</dt>
          <dd>{corners_cut(season, kind).to_fixed(1)}</dd>
        </div>
      }
    </dl>
  </div>
}

fn next_star(score: Score) -> Text {
  goal = star_scores.first_where(least => least > score.percent()) else return "A master's trail"
  "Next star at {goal}%"
}

fn comparison(score: Score, previous: Score) -> Text {
  if score.percent() == previous.percent() { return "Same as before" }
  direction = if score.percent() > previous.percent() { "Up" } else { "Down" }
  "{direction} from {previous.percent()}%"
}

fn advice(outcome: Outcome) -> Str {
  if outcome.last().score.percent() >= 95 {
    return "Hikers and rain both respect this line. It will outlast the crew."
  }

  match worst_harm(outcome.first().score, outcome.last().score) {
    :own_stones =>
      "Your own stones did the most harm. Turn less often, and keep your hairpins out of the scree."
    :shortcuts => "Shortcuts did the most harm. Turn sooner on open ground, and keep trees or crags inside your bends."
  }
}

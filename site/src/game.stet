// The state of the game, and the clock that moves it along.
import storage
import ./rules/bends { Bend, bends_of, costliest }
import ./rules/calendar { Day, day_at, steps_per_second, summit_rest }
import ./rules/climb { Climb }
import ./rules/grid { Column, top_row }
import ./rules/logbook { Entry, Logbook }
import ./rules/peaks { Peak }
import ./rules/score { stars_for }
import ./rules/season { Season }
import ./rules/survey { Survey, surveys_of }
import ./rules/trail { Trail }
import ./sound

// The whole season is worked out at the summit, and then played back.
pub data Outcome { season: Season, surveys: List<Survey>, bends: List<Bend> }

pub fn Outcome.first(self) -> read Survey { @surveys[0] }

pub fn Outcome.last(self) -> read Survey { @surveys[@surveys.size - 1] }

// The trail that's being dug again, and as much of its climb as was kept.
pub data Rework { previous: Outcome, kept: Climb }

// All that's told of a finished trail. It's made at the summit, and shown after the season.
pub data Report {
  outcome: Outcome,
  // This is none unless the trail has just been reworked.
  rework: Rework?,
  // Whether the trail has just beaten an earlier score.
  is_new_best: Bool,
  // The position among the outcome's bends of the one that's shown.
  chosen_bend: Int,
}

fn Report.new(outcome: Outcome, rework: Rework? = none, is_new_best: Bool = false) -> Report {
  Report { outcome, rework, is_new_best, chosen_bend: costliest(outcome.bends) }
}

// The crew is `ready` at the foot of a fresh mountain, and `waiting` to dig part of a trail again.
pub type Phase = ready | waiting | climbing | summit | season | report

// Each phase, with what the game has to know during it.
pub type State =
  | ready
  | waiting(Rework)
  | climbing(Rework?)
  | summit(Report)
  | season(Report)
  | report(Report)

pub var peak = Peak.larch
pub var state = State.ready
pub var is_paused = false
pub var climb = new_climb(:larch)

// How many steps the crew has had time for. The rules are always up to a step ahead of this.
pub var progress = 0.0

var season_seconds = 0.0

pub live phase: Phase = match @state {
  :ready => :ready
  :waiting(_) => :waiting
  :climbing(_) => :climbing
  :summit(_) => :summit
  :season(_) => :season
  :report(_) => :report
}

// This lasts from the waiting crew through the new trail's report.
pub live rework: Rework? = match @state {
  :ready => none
  :waiting(rework) => rework
  :climbing(rework) => rework
  :summit(report) | :season(report) | :report(report) => report.rework
}

live saved = storage.slot("logbook", Logbook(), from_text: Logbook.from_text)
pub live logbook = @saved.value

// This is none if the saved line is one that no crew could have dug.
pub live best_trail: Trail? = if @logbook.best(@peak) is some(best) {
  Trail.with_columns(best.columns)
} else {
  none
}

// The line that's dashed in has this column in each row. It's put away at the summit, where the
// best trail may already be the new one, which would give the score away.
pub live dashed_line: List<Column>? = if @phase is not :ready | :waiting | :climbing {
  none
} else if @rework is some(rework) {
  rework.previous.season.trail.columns()
} else {
  @logbook.best(@peak)?.columns
}

pub live day: Day? = if @phase == :season { day_at(@season_seconds) } else { none }
pub live is_under_way = @phase is :climbing | :summit | :season

// From the moment that the crew is at the top, the logbook has this trail or one as good. So it
// doesn't matter how or when the player leaves.
tested claim if @state is :summit(report) | :season(report) | :report(report) {
  @logbook.best(@peak) is some(best) and best.percent >= report.outcome.last().score.percent()
}

fn new_climb(chosen: Peak) -> Climb { Climb(chosen.ground(), chosen.seed) }

// Goes back to the foot of a mountain.
pub fn choose(chosen: Peak) {
  @peak = chosen
  station_crew(:ready, new_climb(chosen))
}

pub fn dig_again() {
  :report(report) = @state else return
  trail = report.outcome.season.trail
  kept = Climb.before_bend(@peak.ground(), @peak.seed, trail, report.chosen_bend)
  station_crew(:waiting(Rework { previous: report.outcome, kept }), kept)
}

pub fn start_over() {
  if @phase != :report and @rework is some(rework) {
    station_crew(:waiting(rework), rework.kept)
  } else {
    choose(@peak)
  }
}

pub fn keep_old_trail() {
  previous = @rework?.previous else return
  @state = :report(Report(previous))
}

// Only the line is trusted. It's logged again, in case it was saved with too low a score.
pub fn rework_best() {
  trail = @best_trail else return
  best = outcome_of(Climb.along(@peak.ground(), @peak.seed, trail, top_row))
  _ = log(best.last())
  @state = :report(Report(best))
}

// The crew stands a step short of the trail's end, so the way that it will set off is already dug.
fn station_crew(idle: State, start: Climb) {
  @state = idle
  @is_paused = false
  @climb = start
  @progress = F64(start.trail.end().row - 1)
  @season_seconds = 0.0
}

pub fn start() {
  if @phase is not :ready | :waiting { return }
  @state = :climbing(@rework)
  sound.start()
}

pub fn turn() {
  if @phase != :climbing or @is_paused { return }
  @climb.call_turn()
  sound.turn()
}

// The clock jumps to the summit with the crew, so the stones are as they'd be after a whole climb.
pub fn finish_on_dashed_line() {
  if @phase != :climbing or @is_paused { return }
  line = @dashed_line else return
  @climb.finish_on(line)
  @progress = F64(top_row)
  reach_summit()
}

pub fn pause() { @is_paused = @is_under_way }

pub fn resume() { @is_paused = false }

task keep_time {
  run while @is_under_way and not @is_paused

  var last_frame = await Window.next_frame()
  loop {
    now = await Window.next_frame()

    // A stall mustn't carry the crew far before the player can see it.
    seconds = min(now - last_frame, 250.0) / 1000.0
    if @phase == :season { watch(seconds) } else { dig(seconds) }
    last_frame = now
  }
}

fn dig(seconds: F64) {
  @progress += seconds * steps_per_second
  while @progress > F64(@climb.trail.end().row) and not @climb.trail.is_finished() {
    before = @climb.rockfall.dislodged()
    @climb.advance()
    sound.rattle(@climb.rockfall.dislodged() - before)
  }

  if @phase == :climbing and @progress >= F64(top_row) { reach_summit() }
  if @progress >= F64(top_row) + summit_rest and @state is :summit(report) {
    @state = :season(report)
  }
}

fn reach_summit() {
  finished = outcome_of(@climb)
  is_new_best = log(finished.last())
  @state = :summit(Report(finished, rework: @rework, is_new_best: is_new_best))
  sound.summit()
}

fn outcome_of(finished: Climb) -> Outcome {
  season = Season(finished, @peak.seed)
  Outcome {
    season,
    surveys: surveys_of(finished, season),
    bends: bends_of(season.trail, season.last_month()),
  }
}

fn watch(seconds: F64) {
  was_raining = is_raining()
  @season_seconds += seconds
  if is_raining() and not was_raining { sound.storm() }
  if @day is none { end_season() }
}

fn is_raining() -> Bool { @day is some(day) and day.storm > 0.0 }

pub fn end_season() {
  :season(report) = @state else return
  @state = :report(report)
  @is_paused = false
  sound.verdict(stars_for(report.outcome.last().score.percent()))
}

pub fn choose_bend(position: Int) {
  if edit @state is :report(report) { report.chosen_bend = position }
}

// Offers a trail to the logbook, and returns whether it beat an earlier score.
fn log(survey: Survey) -> Bool {
  mountain = @peak
  entry = Entry { percent: survey.score.percent(), columns: survey.trail.columns() }

  has_climbed_before = @logbook.best(mountain) is not none
  @saved.change(it => it.offer(mountain, entry)) and has_climbed_before
}

// The crew waits for a player who has gone to another window.
task pause_when_away {
  loop {
    await Window.wait_for(["blur", "visibilitychange"])
    pause()
  }
}

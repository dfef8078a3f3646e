// The state of the game, and the clock that moves it along.
import ./rules/climb { Climb, steps_per_second }
import ./rules/peaks { Peak }

pub type Phase = ready | climbing | summit

pub var peak = Peak.larch
pub var phase = Phase.ready
pub var is_paused = false
pub var climb = new_climb(:larch)

// How many steps the crew has had time for. The rules are always up to a step ahead of this.
pub var progress = 0.0

pub live is_under_way = @phase != :ready

fn new_climb(chosen: Peak) -> Climb { Climb(chosen.ground(), chosen.seed) }

// Goes back to the foot of a mountain.
pub fn choose(chosen: Peak) {
  @peak = chosen
  @phase = :ready
  @is_paused = false
  @climb = new_climb(chosen)
  @progress = 0.0
}

pub fn start() {
  if @phase == :ready { @phase = :climbing }
}

pub fn turn() {
  if @phase == :climbing and not @is_paused { @climb.call_turn() }
}

pub fn pause() { @is_paused = @is_under_way }

pub fn resume() { @is_paused = false }

task keep_time {
  run while @is_under_way and not @is_paused

  var last_frame = await Window.next_frame()
  loop {
    now = await Window.next_frame()

    // A stall mustn't carry the crew far before the player can see it.
    dig(min(now - last_frame, 250.0) / 1000.0)
    last_frame = now
  }
}

fn dig(seconds: F64) {
  @progress += seconds * steps_per_second
  while @progress > F64(@climb.trail.end().row) {
    if @climb.trail.is_finished() {
      @phase = :summit
      return
    }

    @climb.advance()
  }
}

// The crew waits for a player who has gone to another window.
task pause_when_away {
  loop {
    await Window.wait_for(["blur", "visibilitychange"])
    pause()
  }
}

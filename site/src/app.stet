// The Switchback Builder: lay a trail up a mountain, and see whether hikers and rain respect it.
import widgets/shortcuts { Command }
import ./game
import ./panel { Summer, Trailhead, Worksite }
import ./report { Maps, Report }
import ./stage { Stage }

type Action = start | turn | pause | resume | start_over

const all_commands: List<Command<Action>> = [
  Command { id: :start, label: "Start digging", keys: "space" },
  Command { id: :turn, label: "Turn", keys: "space" },
  Command { id: :resume, label: "Carry on", keys: "space" },
  Command { id: :pause, label: "Pause", keys: "p" },
  Command { id: :resume, label: "Carry on", keys: "p" },
  Command { id: :start_over, label: "Start over", keys: "r" },
]

live commands = all_commands.filter(command => applies(command.id))

fn applies(action: Action) -> Bool {
  match action {
    :start => game.phase == :ready
    :turn => game.is_under_way and not game.is_paused
    :pause => game.is_under_way and not game.is_paused
    :resume => game.is_paused
    :start_over => game.phase != :ready
  }
}

fn perform(action: Action) {
  match action {
    :start => game.start()
    :turn => game.turn()
    :pause => game.pause()
    :resume => game.resume()
    :start_over => game.choose(game.peak)
  }
}

view Page() {
  var listener = shortcuts.Listener()

  // A key that's held down counts as one press.
  fn hear(event: KeyEvent) {
    action = @listener.press(event, @commands) else return
    if not event.repeat { perform(action) }
  }

  <main class="game dark" on.keydown={hear(event)}>
    <header><h1>"The Switchback Builder"</h1></header>
    if game.phase == :report and game.outcome is some(outcome) {
      <Maps outcome={outcome}/>
    } else {
      <Stage/>
    }
    <section class="panel"><Panel/></section>
  </main>
}

view Panel() {
  if game.outcome is some(outcome) {
    if game.day is some(day) { <Summer outcome={outcome} day={day}/> } else { <Report outcome={outcome}/> }
  } else if game.phase == :ready {
    <Trailhead/>
  } else {
    <Worksite/>
  }
}

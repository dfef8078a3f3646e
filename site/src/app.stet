// The Switchback Builder: lay a trail up a mountain, and see whether hikers and rain respect it.
import icons { Icon }
import widgets/tooltips
import ./game
import ./help { Help }
import ./keys
import ./panel { Summer, Trailhead, Worksite }
import ./report { Maps, Report }
import ./sound
import ./stage { Stage }

// Nothing is left to luck but the pitch of the stones' rattle. The rest comes from a mountain's
// seed.
claim never uses Random except [sound.rattle]

// This changes whenever the game moves on to another screen. That's nearly always another phase,
// but Keep the old trail goes straight from a rework's report to a plain one.
live screen = (game.phase, game.rework is not none)

view Page() {
  // On a small screen, the button that moved the game on may have been far below the mountain.
  task show_mountain {
    restart on @screen

    if game.phase is :ready | :waiting | :climbing | :report { Window.scroll_to("game") }
  }

  <main id="game" class="game dark" on.keydown={keys.hear(event)}>
    <header><h1>"The Switchback Builder"</h1><Tools/></header>
    if game.state is :report(report) {
      <Maps outcome={report.outcome} chosen_bend={report.chosen_bend}/>
    } else {
      <Stage/>
    }
    <section class="panel"><Panel/></section>
  </main>
}

view Panel() {
  match game.state {
    :ready => <Trailhead/>
    :waiting(_) | :climbing(_) | :summit(_) => <Worksite/>
    :season(report) => if game.day is some(day) { <Summer outcome={report.outcome} day={day}/> }
    // The key gives the old trail's score the focus when it comes back. The maps have no key, so
    // they keep their zoom.
    :report(report) => <Report key={@screen} report={report}/>
  }
}

view Tools() {
  var shows_help = false

  fn open_help() {
    game.pause()
    @shows_help = true
  }

  // The dialog would hand the focus back to its button, where Space would open it again.
  fn close_help() {
    @shows_help = false
    keys.focus_game()
  }

  <div
    class="tools"
    role="group"
    aria-label="Sound and help"
    on.keydown={keys.leave_space_to_buttons(event)}
    on.mousedown={keys.keep_focus_off_buttons(event)}
  >
    <button
      class="ghost icon"
      aria-label="Sound"
      data-tip="Sound"
      data-tip-keys="M"
      aria-pressed={sound.is_on}
      on.click={sound.toggle()}
    >
      <Icon name={if sound.is_on { icons.volume_2 } else { icons.volume_x }}/>
    </button>
    <button
      class="ghost icon"
      aria-label="How to play"
      data-tip="How to play"
      on.click={open_help()}
    >
      <Icon name={icons.circle_question_mark}/>
    </button>
  </div>
  <tooltips.Tooltips/>
  if @shows_help { <Help on.close={close_help()}/> }
}

// The Switchback Builder: lay a trail up a mountain, and see whether hikers and rain respect it.
import icons { Icon }
import widgets/tooltips
import ./game
import ./help { Help }
import ./keys
import ./panel { Summer, Trailhead, Worksite }
import ./report { Maps, Report }
import ./sound
import ./stage { Stage }

// Nothing is left to luck but the pitch of the stones' rattle. The rest comes from a mountain's
// seed.
claim never uses Random except [sound.rattle]

view Page() {
  // On a small screen, the button that moved the game on may have been far below the mountain.
  task show_mountain {
    restart on game.phase, game.rework is none

    if game.phase is :ready | :waiting | :climbing | :report { Window.scroll_to("game") }
  }

  <main id="game" class="game dark" on.keydown={keys.hear(event)}>
    <header><h1>"The Switchback Builder"</h1><Tools/></header>
    if game.phase == :report and game.outcome is some(outcome) {
      <Maps outcome={outcome}/>
    } else {
      <Stage/>
    }
    <section class="panel"><Panel/></section>
  </main>
}

view Panel() {
  if game.phase == :ready {
    <Trailhead/>
  } else if game.phase is :waiting | :climbing | :summit {
    <Worksite/>
  } else if game.outcome is some(outcome) {
    if game.day is some(day) {
      <Summer outcome={outcome} day={day}/>
    } else {
      <Report key={game.rework is none} outcome={outcome}/>
    }
  }
}

view Tools() {
  var shows_help = false

  fn open_help() {
    game.pause()
    @shows_help = true
  }

  // The dialog would hand the focus back to its button, where Space would open it again.
  fn close_help() {
    @shows_help = false
    keys.focus_game()
  }

  <div
    class="tools"
    role="group"
    aria-label="Sound and help"
    on.keydown={keys.leave_space_to_buttons(event)}
    on.mousedown={keys.keep_focus_off_buttons(event)}
  >
    <button
      class="ghost icon"
      aria-label="Sound"
      data-tip="Sound"
      data-tip-keys="M"
      aria-pressed={sound.is_on}
      on.click={sound.toggle()}
    >
      <Icon name={if sound.is_on { icons.volume_2 } else { icons.volume_x }}/>
    </button>
    <button
      class="ghost icon"
      aria-label="How to play"
      data-tip="How to play"
      on.click={open_help()}
    >
      <Icon name={icons.circle_question_mark}/>
    </button>
  </div>
  <tooltips.Tooltips/>
  if @shows_help { <Help on.close={close_help()}/> }
}

// The keyboard's commands.
import widgets/shortcuts { Command }
import ./game
import ./sound

pub type Action = press | pause | finish | skip | start_over | dig_again | mute

pub const listed: List<Command<Action>> = [
  Command { id: :press, label: "Start, turn or carry on", keys: "space" },
  Command { id: :pause, label: "Pause or carry on", keys: "p" },
  Command { id: :finish, label: "Finish on the dashed line", keys: "f" },
  Command { id: :skip, label: "Skip the season", keys: "s" },
  Command { id: :start_over, label: "Start over", keys: "r" },
  Command { id: :dig_again, label: "Dig the chosen bend again", keys: "d" },
  Command { id: :mute, label: "Sound on or off", keys: "m" },
]

// The report has no use for Space, so there it's left to the buttons.
live commands = listed.filter(command => command.id != :press or game.phase != :report)

var listener = shortcuts.Listener()

// A key that's held down counts as one press.
pub fn hear(event: KeyEvent) {
  action = @listener.press(event, @commands) else return
  if event.repeat { return }
  match action {
    :press | :pause if game.is_paused => game.resume()
    :press if game.phase is :ready | :waiting => game.start()
    :press => game.turn()
    :pause => game.pause()
    :finish => game.finish_on_dashed_line()
    :skip => game.end_season()
    :start_over => game.start_over()
    :dig_again => game.dig_again()
    :mute => sound.toggle()
  }
}

// Space presses a button that has the focus, except during the climb, when it always means the
// crew. This goes on a group of buttons, which takes the focus itself if one of them is disabled.
pub fn leave_space_to_buttons(event: KeyEvent) {
  if event.target_is_self { return }
  if event.key == " " and game.phase is not :climbing | :summit { event.stop_propagation() }
}

// This goes on the same groups, so that only a button that was reached by keyboard takes Space. A
// tap sends a mousedown too.
pub fn keep_focus_off_buttons(event: PointerEvent) {
  event.prevent_default()
  focus_game()
}

pub fn focus_game() { Window.focus("game") }

import test_tabs { BrowserTab, css, role, wait }
import ./helpers/playing { dig_to, ignores, open_game, play_to_report, play_to_season }
import ./helpers/reading { captions, figure, is_waiting_at_row_25, steps_dug }
import ./helpers/trails { first_presses }

with test_tabs

test "the sound stays off after a reload, and Space on its button doesn't start the climb" {
  tab = open_game()
  tab.press_in("Sound", "space")
  expect tab.is_visible("Start digging")
  tab.reload()
  expect tab.attribute("Sound", "aria-pressed") == "false"
  tab.press("m")
  expect tab.attribute("Sound", "aria-pressed") == "true"
}

test "during the climb, Space turns the crew even if another button has the focus" {
  tab = open_game()
  tab.click("Start digging")
  tab.click("Sound")
  tab.press("space")
  wait(1s)
  expect figure(tab, "Hairpins") == "1" and tab.attribute("Sound", "aria-pressed") == "false"
}

test "the crew waits while the help is read, and hears no keys" {
  tab = open_game()
  tab.click("Start digging")
  dig_to(tab, 5)
  tab.click(role(:button, "How to play"))
  tab.press("space")
  tab.press("r")
  wait(3s)
  tab.click("Got it")
  expect steps_dug(tab) == 5 and tab.is_visible("Carry on")
  tab.press("p")
  dig_to(tab, 8)
  expect figure(tab, "Hairpins") == "0"
}

test "S skips the season and nothing else, and R leaves the report" {
  set_time_limit(2m)
  tab = open_game()
  tab.press("s")
  play_to_season(tab, [])
  tab.press("s")
  expect tab.texts(css(".verdict b")) == ["51%"]
  tab.press("r")
  expect tab.is_visible("Start digging")
}

test "P does nothing at the trailhead, on the report or while the crew waits" {
  set_time_limit(2m)
  tab = open_game()
  expect ignores(tab, "p")
  play_to_report(tab, first_presses)
  expect ignores(tab, "p")
  tab.press("d")
  expect ignores(tab, "p") and is_waiting_at_row_25(tab)
  tab.press("space")
  expect not ignores(tab, "p")
}

// How long it takes to get to each phase that can be paused from the one before, and its caption.
const phases: List<(Duration, Text)> = [
  (1s, "Tap or press Space to turn"),
  (31s, "The trail is open!"),
  (3s, "June"),
]

test "however the game was paused, and in any phase, Space, P and the button each carry on" {
  set_time_limit(3m)
  tab = open_game()
  tab.click("Start digging")
  for (delay, caption) in phases {
    wait(delay)
    for pause in ["click", "enter", "p", "hide"] {
      for resume in ["space", "p", "click"] {
        pause_by(tab, pause)
        expect tab.is_visible("Carry on")
        if resume == "click" { tab.click("Carry on") } else { tab.press(resume) }
        expect not tab.is_visible("Carry on")
      }
    }

    expect tab.is_visible(caption)
  }
}

fn pause_by(tab: BrowserTab, way: Str) {
  match way {
    "click" => tab.click("Pause")
    "enter" => tab.press_in("Pause", "enter")
    "hide" => {
      tab.hide()
      tab.show()
    }
    else => tab.press(way)
  }
}

test "Space carries on a season that was paused with the button" {
  set_time_limit(2m)
  tab = open_game()
  play_to_season(tab, [])
  tab.click("Pause")
  expect tab.is_visible("Carry on")
  tab.press("space")
  expect not tab.is_visible("Carry on")
}

fn is_helping(tab: BrowserTab) -> Bool { tab.is_visible(role(:dialog)) }

test "Space starts the climb once the help is closed" {
  tab = open_game()
  tab.click(role(:button, "How to play"))
  expect is_helping(tab)
  match each("click", "escape", "space") {
    "click" => tab.click("Got it")
    "escape" => tab.press("escape")
    else => tab.press_in("Got it", "space")
  }

  wait(1s)
  expect tab.is_visible("Start digging") and not is_helping(tab)
  tab.press("space")
  expect not is_helping(tab)
  dig_to(tab, 5)
  expect figure(tab, "Hairpins") == "0"
}

test "Space carries on the season once the help is closed" {
  set_time_limit(2m)
  tab = open_game()
  play_to_season(tab, [])
  tab.click(role(:button, "How to play"))
  tab.click("Got it")
  expect tab.is_visible("Carry on")
  tab.press("space")
  expect not is_helping(tab)
  wait(7400ms)
  expect captions(tab) == ["June storm"]
}

test "Space after a click on Sound starts the climb, and leaves the sound off" {
  tab = open_game()
  tab.click("Sound")
  tab.press("space")
  expect tab.attribute("Sound", "aria-pressed") == "false"
  dig_to(tab, 5)
  expect figure(tab, "Hairpins") == "0"
}

test "Space presses Sound if it was reached with Tab, and the crew waits" {
  tab = open_game()
  tab.press("tab")
  expect tab.is_focused("Sound")
  for is_on in [false, true] {
    tab.press("space")
    expect tab.attribute("Sound", "aria-pressed") == "{is_on}" and tab.is_visible("Start digging")
  }
}

// Runs `check` wherever the game can be waiting for Space. Each call has to leave it waiting again.
fn in_each_wait(tab: BrowserTab, check: fn()) {
  check()
  tab.click("Start digging")
  for (delay, caption) in phases {
    wait(delay)
    tab.press("p")
    check()
    expect tab.is_visible(caption)
    tab.press("p")
  }
}

// The game has to be waiting, and Space has to set it going and do nothing else.
fn try_space(tab: BrowserTab) {
  is_at_trailhead = tab.is_visible("Start digging")
  sound = tab.attribute("Sound", "aria-pressed")
  expect not is_helping(tab) and (is_at_trailhead or tab.is_visible("Carry on"))
  tab.press("space")
  expect not is_helping(tab) and tab.attribute("Sound", "aria-pressed") == sound
  expect tab.is_enabled("Pause")
  tab.press(if is_at_trailhead { "r" } else { "p" })
}

fn use_button(tab: BrowserTab, label: Str, way: Str) {
  button = role(:button, label)
  match way {
    "click" => tab.click(button)
    "tap" => tab.tap(button)
    "focus and click" => {
      tab.focus(button)
      tab.click(button)
    }
    "slide off" => {
      tab.hover(button)
      tab.pointer_down()
      tab.point_at(button, -100.0, 5.0)
      tab.pointer_up()
    }
    else => tab.press_in(button, way)
  }
}

// What's outside the help there is the mountain, where a click would start the climb.
fn close_help(tab: BrowserTab, way: Str) {
  match way {
    "escape" => tab.press("escape")
    "click outside" => {
      tab.point_at(role(:dialog), -50.0, 200.0)
      tab.pointer_down()
      tab.pointer_up()
    }
    "tap outside" => {
      tab.finger_down(role(:dialog), -50.0, 200.0)
      tab.finger_up()
    }
    else => use_button(tab, "Got it", way)
  }
}

test "however the help was opened and closed, the game waits for the next Space" {
  set_time_limit(4m)
  opening = each("click", "tap", "enter", "space")
  tab = open_game()
  in_each_wait(tab, () => {
    // During the climb, Space means the crew, so it can't open the help.
    if opening == "space" and tab.is_visible("Turn") { return }
    for closing in ["click", "tap", "enter", "space", "escape", "click outside", "tap outside"] {
      use_button(tab, "How to play", opening)
      expect is_helping(tab)
      close_help(tab, closing)
      try_space(tab)
    }
  })
}

test "a button that the mouse or a finger has touched doesn't take the next Space" {
  set_time_limit(4m)
  tab = open_game()
  in_each_wait(tab, () => {
    for way in ["click", "tap", "focus and click"] {
      use_button(tab, "Sound", way)
      try_space(tab)
    }

    for label in ["Sound", "How to play", "Start over", "Skip to the end"] {
      if not tab.is_visible(role(:button, label)) { continue }
      use_button(tab, label, "slide off")
      try_space(tab)
    }
  })
}

test "the help explains reworking, and lists its key" {
  tab = open_game()
  tab.click(role(:button, "How to play"))
  expect tab.has_text(role(:dialog), "Pick one and dig it again")
  expect tab.has_text(role(:dialog), "Dig the chosen bend again")
}

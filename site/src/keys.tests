import test_tabs { BrowserTab, css, role, wait }
import ./playing { dig_to, figure, open_game, play_to_season, steps_dug }

with test_tabs

test "the sound stays off after a reload, and Space on its button doesn't start the climb" {
  tab = open_game()
  tab.press_in("Sound", "space")
  expect tab.is_visible("Start digging")
  tab.reload()
  expect tab.attribute("Sound", "aria-pressed") == "false"
  tab.press("m")
  expect tab.attribute("Sound", "aria-pressed") == "true"
}

test "during the climb, Space turns the crew even if another button has the focus" {
  tab = open_game()
  tab.click("Start digging")
  tab.click("Sound")
  tab.press("space")
  wait(1s)
  expect figure(tab, "Hairpins") == "1" and tab.attribute("Sound", "aria-pressed") == "false"
}

test "the crew waits while the help is read, and hears no keys" {
  tab = open_game()
  tab.click("Start digging")
  dig_to(tab, 5)
  tab.click(role(:button, "How to play"))
  tab.press("space")
  tab.press("r")
  wait(3s)
  tab.click("Got it")
  expect steps_dug(tab) == 5 and tab.is_visible("Carry on")
  tab.press("p")
  dig_to(tab, 8)
  expect figure(tab, "Hairpins") == "0"
}

test "S skips the season and nothing else, and R leaves the report" {
  set_time_limit(2m)
  tab = open_game()
  tab.press("s")
  play_to_season(tab, [])
  tab.press("s")
  expect tab.texts(css(".verdict b")) == ["51%"]
  tab.press("r")
  expect tab.is_visible("Start digging")
}

test "however the game was paused, and in any phase, Space, P and the button each carry on" {
  set_time_limit(3m)
  tab = open_game()
  tab.click("Start digging")
  phases = [(1s, "Tap or press Space to turn"), (31s, "The trail is open!"), (3s, "June")]
  for (delay, caption) in phases {
    wait(delay)
    for pause in ["click", "enter", "p", "hide"] {
      for resume in ["space", "p", "click"] {
        pause_by(tab, pause)
        expect tab.is_visible("Carry on")
        if resume == "click" { tab.click("Carry on") } else { tab.press(resume) }
        expect not tab.is_visible("Carry on")
      }
    }

    expect tab.is_visible(caption)
  }
}

fn pause_by(tab: BrowserTab, way: Str) {
  match way {
    "click" => tab.click("Pause")
    "enter" => tab.press_in("Pause", "enter")
    "hide" => {
      tab.hide()
      tab.show()
    }
    else => tab.press(way)
  }
}

test "Space carries on a season that was paused with the button" {
  set_time_limit(2m)
  tab = open_game()
  play_to_season(tab, [])
  tab.click("Pause")
  expect tab.is_visible("Carry on")
  tab.press("space")
  expect not tab.is_visible("Carry on")
}

fn is_helping(tab: BrowserTab) -> Bool { tab.is_visible(role(:dialog)) }

test "Space starts the climb once the help is closed" {
  tab = open_game()
  tab.click(role(:button, "How to play"))
  expect is_helping(tab)
  match each("click", "escape", "space") {
    "click" => tab.click("Got it")
    "escape" => tab.press("escape")
    else => tab.press_in("Got it", "space")
  }

  wait(1s)
  expect tab.is_visible("Start digging") and not is_helping(tab)
  tab.press("space")
  expect not is_helping(tab)
  dig_to(tab, 5)
  expect figure(tab, "Hairpins") == "0"
}

test "Space carries on the season once the help is closed" {
  set_time_limit(2m)
  tab = open_game()
  play_to_season(tab, [])
  tab.click(role(:button, "How to play"))
  tab.click("Got it")
  expect tab.is_visible("Carry on")
  tab.press("space")
  expect not is_helping(tab)
  wait(7400ms)
  expect tab.texts(css(".caption")) == ["June storm"]
}

test "Space after a click on Sound starts the climb, and leaves the sound off" {
  tab = open_game()
  tab.click("Sound")
  tab.press("space")
  expect tab.attribute("Sound", "aria-pressed") == "false"
  dig_to(tab, 5)
  expect figure(tab, "Hairpins") == "0"
}

test "Space presses Sound if it was reached with Tab, and the crew waits" {
  tab = open_game()
  tab.press("tab")
  expect tab.is_focused("Sound")
  for is_on in [false, true] {
    tab.press("space")
    expect tab.attribute("Sound", "aria-pressed") == "{is_on}" and tab.is_visible("Start digging")
  }
}

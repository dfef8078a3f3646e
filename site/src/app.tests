import test_tabs { css, wait }
import ./helpers/pixels { canvas, color_at, tread }
import ./helpers/playing { choose_mountain, dig_to, open_game }
import ./helpers/reading { figure, steps_dug }

with test_tabs

test "each mountain is drawn under its own sky" {
  tab = open_game()
  morning = tab.color_at(css(canvas), 300.0, 2.0)
  choose_mountain(tab, "Cinder Cone")
  expect morning.g > 150 and tab.color_at(css(canvas), 300.0, 2.0).g < 80
}

test "the crew waits for a tap, which isn't a turn, and then digs five steps a second" {
  tab = open_game()
  wait(2s)
  tab.click(css(canvas))
  wait(4s)
  expect figure(tab, "Steps dug") == "21 of 156"
  expect figure(tab, "Hairpins") == "0"
}

test "a click, a touch, Space and the button each make one hairpin, which is drawn" {
  tab = open_game()
  tab.press("space")
  wait(1100ms)
  match each("click", "touch", "space", "button") {
    "click" => tab.click(css(canvas))
    "touch" => tab.tap(css(canvas))
    "space" => tab.press("space")
    else => tab.click("Turn")
  }

  dig_to(tab, 22)
  expect figure(tab, "Hairpins") == "1"
  expect color_at(tab, canvas, 32, 6) == tread and color_at(tab, canvas, 24, 14) == tread
  expect color_at(tab, canvas, 34, 8) != tread
}

test "a key that's held down turns the crew once" {
  tab = open_game()
  tab.click("Start digging")
  tab.key_down("space")
  for _ in 0..3 { tab.key_repeat("space") }
  tab.key_up("space")
  wait(2s)
  expect figure(tab, "Hairpins") == "1"
}

test "a paused crew stands still, and the press that resumes it isn't a turn" {
  tab = open_game()
  tab.click("Start digging")
  dig_to(tab, 5)
  if each(true, false) {
    tab.click("Pause")
  } else {
    tab.hide()
    tab.show()
  }

  wait(3s)
  expect steps_dug(tab) == 5 and tab.is_disabled("Turn")
  if each(true, false) { tab.click("Carry on") } else { tab.press("space") }
  dig_to(tab, 10)
  expect figure(tab, "Hairpins") == "0"
}

test "starting over wipes the trail, and forgets a turn that was called" {
  tab = open_game()
  tab.click("Start digging")
  dig_to(tab, 12)
  expect color_at(tab, canvas, 31, 5) == tread
  tab.click("Turn")
  tab.press("p")
  tab.press("r")
  expect color_at(tab, canvas, 33, 7) != tread
  tab.click("Start digging")
  wait(900ms)
  expect steps_dug(tab) == 5 and figure(tab, "Hairpins") == "0"
}

test "random use breaks nothing" {
  set_time_limit(2m)
  tab = open_game()
  tab.run_random_steps(40)
  expect tab.is_visible("The Switchback Builder")
}

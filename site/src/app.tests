import test_tabs { BrowserTab, css, wait }
import ./helpers/pixels { canvas, color_at, tread }
import ./helpers/playing {
  choose_mountain, dig_to, open_game, play_to_season, turn_at, window_sizes,
}
import ./helpers/reading { bend_cost, figure, news, results, steps_dug }
import ./helpers/trails { first_presses }

with test_tabs

test "each mountain is drawn under its own sky" {
  tab = open_game()
  morning = tab.color_at(css(canvas), 300.0, 2.0)
  choose_mountain(tab, "Cinder Cone")
  expect morning.g > 150 and tab.color_at(css(canvas), 300.0, 2.0).g < 80
}

test "the crew waits for a tap, which isn't a turn, and then digs five steps a second" {
  tab = open_game()
  wait(2s)
  tab.click(css(canvas))
  wait(4s)
  expect figure(tab, "Steps dug") == "21 of 156"
  expect figure(tab, "Hairpins") == "0"
}

test "a click, a touch, Space and the button each make one hairpin, which is drawn" {
  tab = open_game()
  tab.press("space")
  wait(1100ms)
  match each("click", "touch", "space", "button") {
    "click" => tab.click(css(canvas))
    "touch" => tab.tap(css(canvas))
    "space" => tab.press("space")
    else => tab.click("Turn")
  }

  dig_to(tab, 22)
  expect figure(tab, "Hairpins") == "1"
  expect color_at(tab, canvas, 32, 6) == tread and color_at(tab, canvas, 24, 14) == tread
  expect color_at(tab, canvas, 34, 8) != tread
}

test "a key that's held down turns the crew once" {
  tab = open_game()
  tab.click("Start digging")
  tab.key_down("space")
  for _ in 0..3 { tab.key_repeat("space") }
  tab.key_up("space")
  wait(2s)
  expect figure(tab, "Hairpins") == "1"
}

test "a paused crew stands still, and the press that resumes it isn't a turn" {
  tab = open_game()
  tab.click("Start digging")
  dig_to(tab, 5)
  if each(true, false) {
    tab.click("Pause")
  } else {
    tab.hide()
    tab.show()
  }

  wait(3s)
  expect steps_dug(tab) == 5 and tab.is_disabled("Turn")
  if each(true, false) { tab.click("Carry on") } else { tab.press("space") }
  dig_to(tab, 10)
  expect figure(tab, "Hairpins") == "0"
}

test "starting over wipes the trail, and forgets a turn that was called" {
  tab = open_game()
  tab.click("Start digging")
  dig_to(tab, 12)
  expect color_at(tab, canvas, 31, 5) == tread
  tab.click("Turn")
  tab.press("p")
  tab.press("r")
  expect color_at(tab, canvas, 33, 7) != tread
  tab.click("Start digging")
  wait(900ms)
  expect steps_dug(tab) == 5 and figure(tab, "Hairpins") == "0"
}

test "on a phone nothing spills sideways, and the mountain comes into view for the climb" {
  set_time_limit(2m)
  tab = open_game()
  tab.resize(360, 560)
  choose_mountain(tab, "Cinder Cone")
  expect tab.bounding_box(css(canvas)).y < 0.0
  play_to_season(tab, [])
  expect tab.bounding_box(css(canvas)).y > 0.0 and not tab.overflows_horizontally(css("html"))
  tab.click("Skip to the end")
  expect tab.bounding_box(css("#after")).y > 0.0 and not tab.overflows_horizontally(css("html"))
}

test "in any window, the whole mountain is in view for the climb" {
  set_time_limit(3m)
  tab = open_game()
  for (width, height) in window_sizes() {
    tab.resize(width, height)
    tab.click("Start digging")
    box = tab.bounding_box(css(canvas))
    expect box.width >= 120.0 and not tab.overflows_horizontally(css("html"))
    expect box.y >= 0.0 and box.y + box.height <= F64(height)
    tab.press("r")
  }
}

// In a window too small for 200 pixels, a map fills half of the width, or of what's left beside
// the panel, as far as the height allows.
fn least_map_width(width: Int, height: Int) -> F64 {
  if width < 640 { return F64(min(width - 20, 520) - 6) / 2.0 }
  if height < 360 {
    return (min(F64(height - 80) * 1.6, F64(width - 420)) - 12.0) / 2.0
  }

  200.0
}

fn check_report(tab: BrowserTab, width: Int, height: Int) {
  (before, after) = (tab.bounding_box(css("#before")), tab.bounding_box(css("#after")))
  expect min(before.width, after.width) >= least_map_width(width, height)
  expect after.width.is_near(before.width, 0.1) and after.height.is_near(before.height, 0.1)
  expect after.y == before.y and after.x >= before.x + before.width
  expect not tab.overflows_horizontally(css("html"))
    and not tab.overflows_horizontally(css(".panel"))

  // Nothing lies over a map, and the zoom buttons don't lie over anything else either.
  buttons = tab.bounding_boxes(css(".maps button"))
  others = tab.bounding_boxes(css("header, .panel"))
  expect buttons.size == 3
  expect not (buttons + others).any(box => box.overlaps(before) or box.overlaps(after))
  expect not buttons.any(button => others.any(box => box.overlaps(button)))

  if width >= 640 and height >= 360 {
    for box in [
      before,
      after,
      tab.bounding_box(css(".verdict b")),
      tab.bounding_box(css(".bend")),
    ] {
      expect box.y >= 0.0 and box.y + box.height <= F64(height)
    }
  }
}

test "in any window, the maps are side by side, big enough to read and clear of the buttons" {
  set_time_limit(4m)
  tab = open_game()
  play_to_season(tab, [])
  tab.press("s")
  for (width, height) in window_sizes(more_widths: [959, 960], more_heights: [359, 360, 479, 480]) {
    tab.resize(width, height)
    check_report(tab, width, height)
  }
}

test "a reworked trail's score and bend buttons are in view in a low or squarish window" {
  set_time_limit(3m)
  tab = open_game(is_touch: each(false, true))
  play_to_season(tab, first_presses)
  for key in ["s", "d", "space"] { tab.press(key) }
  turn_at(tab, 45)
  wait(26s)
  tab.press("s")
  expect results(tab)[0] == "62%" and news(tab) == ["Up from 48%", "New best"]
  for (width, height) in [(640, 360), (640, 640), (700, 700), (640, 712)] {
    tab.resize(width, height)
    check_report(tab, width, height)
  }
}

// It has the longest mountain's name, both badges, and a bend that cost steps.
fn open_fullest_report(is_touch: Bool) -> BrowserTab {
  tab = open_game(is_touch: is_touch)
  choose_mountain(tab, "Old Rattlebones")
  play_to_season(tab, [])
  for key in ["s", "d", "space"] { tab.press(key) }
  turn_at(tab, 63)
  wait(22s)
  tab.press("s")
  expect news(tab).size == 2 and bend_cost(tab).contains("bypassed")
  tab
}

// The heights are close enough together that no shape of window is missed.
test "the fullest report fits any window from 640 by 360 up, by mouse or touch" {
  set_time_limit(4m)
  tab = open_fullest_report(each(false, true))
  for width in [640, 700, 760, 761, 960] {
    for height in [360, 479, 480, 560, 640, 700, 760, 799, 800, 900] {
      tab.resize(width, height)
      check_report(tab, width, height)
    }
  }
}

test "the mountain is big enough to play on in a laptop's window that's zoomed to 300%" {
  tab = open_game()
  tab.resize(426, 240)
  expect tab.bounding_box(css(canvas)).width >= 120.0
}

test "random use breaks nothing" {
  set_time_limit(2m)
  tab = open_game()
  tab.run_random_steps(40)
  expect tab.is_visible("The Switchback Builder")
}

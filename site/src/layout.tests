// What the layout promises, and the windows in which each promise is tried. Scrollbars take up no
// room in a page test, so site/test/scrollbars.mjs has the one about them.
import test_tabs { BoundingBox, BrowserTab, css, open_tab, wait }
import ./helpers/pixels { canvas }
import ./helpers/playing {
  choose_mountain, dig_to_report, finish_button, open_game, open_report, play_to_report,
  play_to_season, start_rework, turn_at,
}
import ./helpers/reading { bend_cost, is_at_summit, news, results, steps_dug }
import ./helpers/saving { open_first_report, open_saved }
import ./helpers/trails { first_line }

with test_tabs

data Viewport { width: Int, height: Int }

const upright_phone = Viewport { width: 390, height: 844 }
const sideways_phone = Viewport { width: 667, height: 375 }
const small_phone = Viewport { width: 375, height: 667 }
const laptop = Viewport { width: 1280, height: 800 }

// The list of mountains is a scroll away from the picture here.
const tiny_phone = Viewport { width: 360, height: 560 }

// From this size up, the whole of what matters in a report shows without scrolling.
const least_for_report = Viewport { width: 640, height: 360 }

// These make windows of every shape, with sizes on both sides of each width at which the panel
// moves. A laptop's window that's zoomed to 300% is 426 by 240.
const widths: List<Int> = [320, 426, 568, 639, 640, 760, 761, 1280]
const heights: List<Int> = [240, 380, 620, 800]

// Each promise adds the sizes at which its own part of the page changes.
const mountain_windows = every_pair(widths, heights)
const finish_windows = every_pair(widths + [390], heights + [239, 657, 658, 850])
const start_windows = every_pair(widths + [540], heights + [1024])

const report_windows = every_pair(widths + [959, 960], heights + [359, 360, 479, 480])
  + [upright_phone, sideways_phone, Viewport { width: 740, height: 360 }]

// These heights are close enough together that no shape of window is missed.
const fullest_report_windows = every_pair(
  [640, 700, 760, 761, 960],
  [360, 479, 480, 560, 640, 700, 760, 799, 800, 900],
) + [Viewport { width: 640, height: 712 }]

fn every_pair(across: [Int], down: [Int]) -> List<Viewport> {
  across.flat_map(width => down.map(height => Viewport { width, height }))
}

fn resize(tab: BrowserTab, window: Viewport) { tab.resize(window.width, window.height) }

fn is_in_view(tab: BrowserTab, target: Str, window: Viewport) -> Bool {
  box = tab.bounding_box(target)
  box.x >= 0.0
    and box.x + box.width <= F64(window.width)
    and box.y >= 0.0
    and box.y + box.height <= F64(window.height)
}

fn spills_sideways(tab: BrowserTab) -> Bool { tab.overflows_horizontally(css("html")) }

// The mountain

test "in any window, the mountain is big enough to play on, and all in view for the climb" {
  set_time_limit(3m)
  tab = open_game()
  for window in mountain_windows {
    resize(tab, window)
    expect tab.bounding_box(css(canvas)).width >= 120.0
    tab.click("Start digging")
    expect tab.bounding_box(css(canvas)).width >= 120.0
    expect is_in_view(tab, css(canvas), window) and not spills_sideways(tab)
    tab.press("r")
  }
}

test "a page that was scrolled down goes back up for the climb and for the maps" {
  set_time_limit(2m)
  tab = open_game()
  resize(tab, tiny_phone)
  choose_mountain(tab, "Cinder Cone")
  expect tab.bounding_box(css(canvas)).y < 0.0
  play_to_season(tab, [])
  expect tab.bounding_box(css(canvas)).y > 0.0 and not spills_sideways(tab)
  tab.click("Skip to the end")
  expect tab.bounding_box(css("#after")).y > 0.0 and not spills_sideways(tab)
}

// Turn and Finish

test "on a phone held either way, Turn and Finish are in view, and the mountain is no smaller" {
  set_time_limit(2m)
  (window, mountain) = each((upright_phone, 370.0), (sideways_phone, 247.0), (small_phone, 355.0))
  tab = open_first_report()
  resize(tab, window)
  start_rework(tab)
  expect is_in_view(tab, "Turn", window) and is_in_view(tab, finish_button, window)
  (turn, finish) = (tab.bounding_box("Turn"), tab.bounding_box(finish_button))
  expect turn.width > finish.width and turn.height >= finish.height
  expect tab.texts(css("button.primary")) == ["Turn"]
  expect tab.bounding_box(css(canvas)).width == mountain and not spills_sideways(tab)
  tab.tap(finish_button)
  expect is_at_summit(tab, 8)
}

test "in any window, Finish is in view, covers nothing, and doesn't move the mountain" {
  set_time_limit(4m)
  tab = open_saved(48, first_line())
  plain = open_tab("/", browser: "with nothing saved")
  plain.set_frame_rate(10)
  for window in finish_windows {
    for each_tab in [plain, tab] {
      resize(each_tab, window)
      each_tab.press("r")
      each_tab.click("Start digging")
    }

    expect is_in_view(tab, finish_button, window) and not spills_sideways(tab)
    finish = tab.bounding_box(finish_button)
    expect not tab.bounding_boxes(css("canvas, .tools, h2, .big, .figures"))
      .any(box => box.overlaps(finish))
    for target in [css(canvas), css(".steering")] {
      expect tab.bounding_box(target) == plain.bounding_box(target)
    }
  }
}

// Taps a point of the unscrolled window, whatever is there.
fn tap_at(tab: BrowserTab, x: F64, y: F64) {
  tab.finger_down(css("body"), x, y)
  tab.finger_up()
}

test "a second tap where Start digging was leaves the crew digging, and Finish still works" {
  set_time_limit(3m)
  window = each(upright_phone, sideways_phone, laptop)
  tab = open_saved(48, first_line())
  resize(tab, window)
  if each(true, false) {
    tab.click("Rework best trail")
    tab.press("d")
  }

  box = tab.bounding_box("Start digging")
  (right, bottom) = (box.width - 4.0, box.height - 4.0)
  for (x, y) in [
    (box.width - 20.0, box.height / 2.0),
    (box.width / 2.0, box.height / 2.0),
    (4.0, 4.0),
    (right, 4.0),
    (4.0, bottom),
    (right, bottom),
  ] {
    tab.press("r")
    wait(1s)
    tab.tap("Start digging")
    wait(1s)
    tap_at(tab, box.x + x, box.y + y)
    expect steps_dug(tab) <= 40 and tab.is_enabled("Turn")
    expect is_in_view(tab, finish_button, window)
  }

  wait(1s)
  tab.tap(finish_button)
  expect tab.is_visible("The trail is open!")
}

// A browser gives a tap that just misses a button to that button.
fn within_a_finger_of(box: BoundingBox) -> BoundingBox {
  BoundingBox {
    x: box.x - 16.0,
    y: box.y - 16.0,
    width: box.width + 32.0,
    height: box.height + 32.0,
  }
}

test "in any window, no control but Turn comes to where a tap could have started the crew" {
  set_time_limit(4m)
  tab = open_saved(48, first_line(), is_touch: each(false, true))
  if each(false, true) {
    tab.click("Rework best trail")
    tab.press("d")
  }

  for window in start_windows {
    resize(tab, window)
    tab.press("r")
    starts = [within_a_finger_of(tab.bounding_box("Start digging")), tab.bounding_box(css(canvas))]
    tab.press("space")
    turn = tab.bounding_box("Turn")
    for control in tab.bounding_boxes(css("button, a, label, input")) {
      expect control == turn or not starts.any(start => start.overlaps(control))
    }
  }
}

// The report. Its first test tries every kind of window, the second has the most to fit in, and the
// third uses the buttons.

// In a window too small for 200 pixels, a map fills half of the width, or of what's left beside
// the panel, as far as the height allows.
fn least_map_width(window: Viewport) -> F64 {
  if window.width < least_for_report.width { return F64(min(window.width - 20, 520) - 6) / 2.0 }
  if window.height < least_for_report.height {
    return (min(F64(window.height - 80) * 1.6, F64(window.width - 420)) - 12.0) / 2.0
  }

  200.0
}

fn check_report(tab: BrowserTab, window: Viewport) {
  (before, after) = (tab.bounding_box(css("#before")), tab.bounding_box(css("#after")))
  expect min(before.width, after.width) >= least_map_width(window)
  expect after.width.is_near(before.width, 0.1) and after.height.is_near(before.height, 0.1)
  expect after.y == before.y and after.x >= before.x + before.width
  expect not spills_sideways(tab) and not tab.overflows_horizontally(css(".panel"))
  expect tab.is_visible("Hikers' tracks") and tab.is_visible("Gullies")

  // Nothing lies over a map, and the zoom buttons don't lie over anything else either.
  buttons = tab.bounding_boxes(css(".maps button"))
  others = tab.bounding_boxes(css("header, .panel"))
  expect buttons.size == 3
  expect not (buttons + others).any(box => box.overlaps(before) or box.overlaps(after))
  expect not buttons.any(button => others.any(box => box.overlaps(button)))

  has_room = window.width >= least_for_report.width and window.height >= least_for_report.height
  if has_room or window == upright_phone {
    for part in ["#before", "#after", ".verdict b", ".bend"] {
      expect is_in_view(tab, css(part), window)
    }
  }
}

test "in any window, the maps are side by side, big enough to read and clear of the buttons" {
  set_time_limit(4m)
  tab = open_report()
  for window in report_windows {
    resize(tab, window)
    check_report(tab, window)
  }
}

// It has the longest mountain's name, both badges, and a bend that cost steps.
fn open_fullest_report(is_touch: Bool) -> BrowserTab {
  tab = open_game(is_touch: is_touch)
  choose_mountain(tab, "Old Rattlebones")
  play_to_report(tab, [])
  start_rework(tab)
  turn_at(tab, 63)
  dig_to_report(tab)
  expect news(tab).size == 2 and bend_cost(tab).contains("bypassed")
  tab
}

test "the fullest report fits any window from 640 by 360 up, by mouse or touch" {
  set_time_limit(4m)
  tab = open_fullest_report(each(false, true))
  for window in fullest_report_windows {
    resize(tab, window)
    check_report(tab, window)
  }
}

test "on a phone, the maps and the buttons hold still as bends are picked and dug again" {
  set_time_limit(3m)
  (window, map_width) = each((least_for_report, 201.8), (upright_phone, 182.0))
  tab = open_report()
  resize(tab, window)
  for score in ["48%", "62%"] {
    // Bend 4 has the longest sentence, and bend 5 the shortest.
    button = tab.bounding_box("Higher bend")
    for label in ["Higher bend", "Lower bend"] {
      tab.click(label)
      expect tab.bounding_box("Higher bend") == button
    }

    expect results(tab)[0] == score
    check_report(tab, window)
    expect tab.bounding_boxes(css(".maps canvas")).all(map => map.width.is_near(map_width, 0.1))
    tab.click("Dig this bend again")
    expect is_in_view(tab, css(canvas), window)
    tab.press("space")
    turn_at(tab, 45)
    dig_to_report(tab)
  }

  // This button is below the fold in the lower window.
  tab.click("Keep the old trail")
  expect is_in_view(tab, css("header"), window)
}

// The keys' samples have the colors that the picture uses.
import test_tabs { BrowserTab, css, in_row, wait }
import ./helpers/pixels { canvas, color_at, expected_color }
import ./helpers/playing { open_game, open_report, play_to_season }
import ./helpers/trails { first_presses }
import ./rules/grid { Spot }
import ./rules/hikers { Kind }
import ./rules/score { Fate }
import ./rules/slopes { good_presses, season_on }

with test_tabs

table expected_shirt(kind: Kind) -> (Int, Int, Int) {
  :runner     => (255, 79, 139)
  :day_hiker  => (255, 217, 59)
  :backpacker => (79, 208, 232)
  :stroller   => (201, 164, 255)
}

fn is_sample_of(tab: BrowserTab, sample: Str, color: (Int, Int, Int)) -> Bool {
  style = tab.attribute(sample, "style") else return false
  style.contains("background-color: rgb({color.0}, {color.1}, {color.2})")
}

// `hikers` finds the rows of the key to the hikers.
fn check_keys(tab: BrowserTab, hikers: Str) {
  for place, fate in Fate.all {
    expect is_sample_of(tab, css(".bar i:nth-child({place + 1})"), expected_color(fate))
    expect is_sample_of(tab, css(".fates div:nth-child({place + 1}) i"), expected_color(fate))
    expect tab.texts(css(".fates dt"))[place] == fate.label
  }

  for place, kind in Kind.all {
    expect is_sample_of(tab, css("{hikers}:nth-child({place + 1}) i"), expected_shirt(kind))
    expect tab.texts(css(hikers))[place].starts_with(kind.label)
  }
}

// bend.tests finds the same colors on the map's steps.
test "each kind of step and of hiker has its color in the season's key and in the report's" {
  set_time_limit(2m)
  tab = open_game()
  play_to_season(tab, first_presses)
  check_keys(tab, ".guide li")
  tab.click("Skip to the end")
  check_keys(tab, ".cutters div")
}

test "each kind of hiker wears the color that it has in the keys" {
  set_time_limit(2m)
  walks = season_on(:larch, good_presses(:larch)).months[0].walks
  tab = open_game()
  play_to_season(tab, good_presses(:larch))
  wait(2800ms)
  for kind in Kind.all {
    expect any place, walk in walks {
      walk.hiker.kind == kind and shirt_after(tab, 2.8, place, walk.path) == expected_shirt(kind)
    }
  }
}

// The color just above the feet of the hiker who has this place in June's party, at this second.
// They set out 0.098 seconds apart, and each takes 4.55 seconds to the top.
fn shirt_after(tab: BrowserTab, seconds: F64, place: Int, path: [Spot]) -> (Int, Int, Int) {
  steps = (seconds - 0.098 * F64(place)) / 4.55 * 155.0
  row = steps.floor().to_int_clamped(0, 154)
  across = F64(path[row + 1].column - path[row].column) * 12.0 * (steps - F64(row))
  nudge = across.round().to_int_clamped(-12, 12)
  color_at(tab, canvas, path[row].column, row, nudge: nudge, drop: -8)
}

// Whether the map has this color, give or take `slack`, anywhere across a spot's cell.
fn has_color(tab: BrowserTab, map: Str, spot: Spot, color: (Int, Int, Int), slack: Int) -> Bool {
  any nudge in -6..=6 {
    (r, g, b) = color_at(tab, map, spot.column, spot.row, nudge: nudge)
    [r - color.0, g - color.1, b - color.2].all(gap => gap.abs() <= slack)
  }
}

test "the key's samples have the colors that tracks and gullies have on the map" {
  set_time_limit(4m)

  // Fourteen hikers cut straight up through here, and their gully is narrower than their track.
  shortcut = Spot { column: 12, row: 60 }
  tab = open_report()

  // A track is a little see-through.
  for (label, color, slack) in [
    ("Hikers' tracks", (201, 143, 60), 20), ("Gullies", (46, 26, 16), 0),
  ] {
    expect is_sample_of(tab, in_row(label, css("i")), color)
    expect has_color(tab, "#after", shortcut, color, slack)
    expect not has_color(tab, "#before", shortcut, color, slack)
  }
}

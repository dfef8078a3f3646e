// Saved bests that have been damaged, in the page.
import json
import test_tabs { BrowserTab, css }
import ./playing {
  canvas, color_at, improved, improved_line, news, open_game, play_to_season, results,
}
import ./rules/grid { Column, Row }
import ./rules/peaks { Peak }
import ./rules/score { Percent }

with test_tabs

fn entry(percent: Str, columns: [Int]) -> Text {
  `{"percent":` + percent + `,"columns":` + json.encode(columns.map(column => column)) + "}"
}

fn open_with(larch: Str, marmot: Str) -> BrowserTab {
  tab = open_game()
  tab.store(:local, "logbook", `{"entries":{"larch":` + larch + `,"marmot":` + marmot + "}}")
  tab.reload()
  tab
}

fn listed(tab: BrowserTab) -> List<Text> { tab.texts(css(".peaks label")) }

fn choose(tab: BrowserTab, title: Str) { tab.click(css("label", showing: title)) }

// A dash and its gap are nearly as long as a step, so it takes many steps to be sure of meeting
// one.
fn shows_better_trail(tab: BrowserTab) -> Bool {
  line = improved_line()
  any row in 33..53 { color_at(tab, canvas, line[row], row).2 > 220 }
}

fn climb(tab: BrowserTab, presses: [Int]) {
  play_to_season(tab, presses)
  tab.press("s")
}

test "a mountain whose saved best is damaged has none, and the other keeps its score and line" {
  set_time_limit(2m)
  line = improved_line()
  tab = open_with(
    entry("62", line),
    each(
      entry("56", line[..155]),
      entry("56", line[..70] + [999] + line[71..]),
      entry("140", line),
      entry(`"high"`, line),
      "null",
    ),
  )
  expect listed(tab)[..2] == ["Larch Knob 62%", "Marmot Ridge"] and shows_better_trail(tab)
  choose(tab, "Marmot Ridge")
  expect not shows_better_trail(tab) and not tab.is_visible("Rework best trail")
  choose(tab, "Larch Knob")
  tab.click("Rework best trail")
  expect results(tab) == improved
}

test "a sound best outlasts later saves, and the damaged mountain's next trail is its best" {
  set_time_limit(3m)
  tab = open_with(entry("62", improved_line()), entry("56", improved_line()[..155]))
  climb(tab, [8, 16, 25])
  expect results(tab)[0] == "48%" and news(tab).is_empty()
  tab.click("Next mountain")
  climb(tab, [])
  tab.reload()
  expect listed(tab)[..2] == ["Larch Knob 62%", "Marmot Ridge 39%"]
  for (title, score) in [("Larch Knob", "62%"), ("Marmot Ridge", "39%")] {
    choose(tab, title)
    tab.click("Rework best trail")
    expect results(tab)[0] == score
    tab.press("r")
  }
}

test "damage to the first mountain spares the next, and only a text that's cut off loses both" {
  set_time_limit(3m)
  tab = open_with(entry("62", improved_line()[..2]), entry("56", improved_line()))
  expect listed(tab)[..2] == ["Larch Knob", "Marmot Ridge 56%"]
  climb(tab, [8, 16, 25])
  tab.reload()
  expect listed(tab)[..2] == ["Larch Knob 48%", "Marmot Ridge 56%"]

  text = tab.stored(:local, "logbook") else panic("nothing was saved")
  tab.store(:local, "logbook", text.first_bytes(text.size / 2))
  tab.reload()
  expect listed(tab)[..2] == ["Larch Knob", "Marmot Ridge"]
  climb(tab, [8, 16, 25])
  tab.reload()
  expect listed(tab)[..2] == ["Larch Knob 48%", "Marmot Ridge"]
}

// None of these is a score, a column, a line or a whole best.
const junk: List<Text> = [
  "null", "true", "-1", "101", "0.5", "1e999", "123456789012345678901234567890", `"high"`,
  `"\ud800"`, "[]", "\{}", `{"a":1,"a":2}`, "[".repeat(300) + "]".repeat(300),
]

type Junk = Int where 0 <= it < junk.size

type Saved =
  | nothing
  | sound(Percent, Column)
  | short_line(Row)
  | long_line
  | junk_column(Row, Junk)
  | junk_line(Junk)
  | junk_score(Junk)
  | junk_entry(Junk)

fn text_of(saved: Saved) -> Text? {
  line = improved_line()
  match saved {
    :nothing => none
    :sound(percent, column) => entry("{percent}", List.filled(line.size, Int(column)))
    :short_line(size) => entry("50", line[..size])
    :long_line => entry("50", line + [26])
    :junk_column(row, kind) => {
      var columns = line.map(column => "{column}")
      columns[row] = junk[kind]
      `{"percent":50,"columns":[` + columns.join(",") + "]}"
    }
    :junk_line(kind) => `{"percent":50,"columns":` + junk[kind] + "}"
    :junk_score(kind) => entry(junk[kind], line)
    :junk_entry(kind) => junk[kind]
  }
}

// The played mountain has a line to finish on, which is the quickest way to a save.
test "whatever is saved for the rest, a mountain has just its own best, before and after a save" (
  saved: [Saved; 5],
  played: Peak,
) {
  set_time_limit(2m)
  members = Peak.all.filter_map(peak => {
    text = if peak == played { entry("0", improved_line()) } else { try text_of(saved[Int(peak)]) }
    some(json.quote(peak.name) + ":" + text)
  })

  tab = open_game()
  tab.store(:local, "logbook", `{"entries":{` + members.join(",") + "}}")
  for has_saved in [false, true] {
    tab.reload()
    expect (listed(tab)[Int(played)] == "{played.title} 0%") == not has_saved
    for peak in Peak.all {
      if peak == played { continue }
      if saved[Int(peak)] is :sound(percent, _) {
        expect listed(tab)[Int(peak)] == "{peak.title} {percent}%"
        stored = tab.stored(:local, "logbook") else ""
        expect stored.contains(json.quote(peak.name) + ":" + (text_of(saved[Int(peak)]) else ""))
      } else {
        expect listed(tab)[Int(peak)] == peak.title
      }
    }

    choose(tab, played.title)
    for key in ["space", "f"] { tab.press(key) }
    expect tab.is_visible("The trail is open!")
  }
}

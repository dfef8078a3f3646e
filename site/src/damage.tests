// Saved bests that have been damaged, in the page.
import test_tabs { wait }
import ./helpers/pixels { shows_dashes }
import ./helpers/playing { choose_mountain, open_game, play_to_report }
import ./helpers/reading { listed_bests, news, results }
import ./helpers/saving { open_with_entries }
import ./helpers/trails { first_presses, improved_line, improved_results }
import ./rules/peaks { Peak }
import ./rules/saves { entry_text, junk, logbook_of }

with test_tabs

test "a mountain whose saved best is damaged has none, and the other keeps its score and line" {
  set_time_limit(2m)
  line = improved_line()
  damaged = each(
    entry_text("56", line[..155]),
    entry_text("56", line[..70] + [999] + line[71..]),
    entry_text("140", line),
    entry_text(`"high"`, line),
    "null",
  )
  tab = open_with_entries([("larch", entry_text("62", line)), ("marmot", damaged)])
  expect listed_bests(tab)[..2] == ["Larch Knob 62%", "Marmot Ridge"] and shows_dashes(tab, line)
  choose_mountain(tab, "Marmot Ridge")
  expect not shows_dashes(tab, line) and not tab.is_visible("Rework best trail")
  choose_mountain(tab, "Larch Knob")
  tab.click("Rework best trail")
  expect results(tab) == improved_results
}

test "a sound best outlasts later saves, and the damaged mountain's next trail is its best" {
  set_time_limit(3m)
  tab = open_with_entries([
    ("larch", entry_text("62", improved_line())),
    ("marmot", entry_text("56", improved_line()[..155])),
  ])
  play_to_report(tab, first_presses)
  expect results(tab)[0] == "48%" and news(tab).is_empty()
  tab.click("Next mountain")
  play_to_report(tab, [])
  tab.reload()
  expect listed_bests(tab)[..2] == ["Larch Knob 62%", "Marmot Ridge 39%"]
  for (title, score) in [("Larch Knob", "62%"), ("Marmot Ridge", "39%")] {
    choose_mountain(tab, title)
    tab.click("Rework best trail")
    expect results(tab)[0] == score
    tab.press("r")
  }
}

test "damage to the first mountain spares the next, and only a text that's cut off loses both" {
  set_time_limit(3m)
  tab = open_with_entries([
    ("larch", entry_text("62", improved_line()[..2])),
    ("marmot", entry_text("56", improved_line())),
  ])
  expect listed_bests(tab)[..2] == ["Larch Knob", "Marmot Ridge 56%"]
  play_to_report(tab, first_presses)
  tab.reload()
  expect listed_bests(tab)[..2] == ["Larch Knob 48%", "Marmot Ridge 56%"]

  text = tab.stored(:local, "logbook") else panic("nothing was saved")
  tab.store(:local, "logbook", text.first_bytes(text.size / 2))
  tab.reload()
  expect listed_bests(tab)[..2] == ["Larch Knob", "Marmot Ridge"]
  play_to_report(tab, first_presses)
  tab.reload()
  expect listed_bests(tab)[..2] == ["Larch Knob 48%", "Marmot Ridge"]
}

// A page splits the text with the browser's parser, which logbook.tests doesn't run.
test "each kind of junk, anywhere in a best, costs that mountain alone" {
  set_time_limit(2m)
  tab = open_game()
  for kind in 0..junk.size {
    tab.store(:local, "logbook", logbook_of([
      :junk_entry(kind),
      :junk_score(kind),
      :sound(kind, 20),
      :junk_line(kind),
      :junk_column(155, kind),
    ]))
    wait(100ms)
    expect listed_bests(tab)
      == Peak.all.map(peak => if peak == :rattle { "{peak.title} {kind}%" } else { "{peak.title}" })
  }
}

import test_tabs { css, wait }
import ./helpers/pixels { shows_dashes }
import ./helpers/playing { choose_mountain, open_game, open_report, play_to_report, play_to_season }
import ./helpers/reading { listed_bests }
import ./helpers/saving { open_saved, open_with_entries, save_best }
import ./helpers/trails { first_line, first_presses, improved_line }
import ./rules/saves { entry_text, logbook_text }
import ./rules/slopes { good_presses }

with test_tabs

test "a mountain's best score is kept through a worse try and a reload" {
  set_time_limit(3m)
  tab = open_report(presses: [])
  expect tab.texts(css(".verdict b")) == ["51%"] and not tab.is_visible("New best")
  tab.click("Try again")
  play_to_report(tab, good_presses(:larch))
  expect tab.is_visible("New best")
  tab.click("Try again")
  play_to_report(tab, [])
  expect not tab.is_visible("New best")

  tab.reload()
  expect listed_bests(tab)[..2] == ["Larch Knob 98%", "Marmot Ridge"]
  expect tab.count(css(".peaks .won")) == 3
}

test "a finished trail is kept, though the player doesn't stay for the report" {
  set_time_limit(3m)
  tab = open_game()
  play_to_season(tab, good_presses(:larch))
  if each(true, false) { tab.press("r") } else { tab.reload() }
  expect listed_bests(tab)[0] == "Larch Knob 98%"
}

const straight_up = List.filled(156, 20)

test "a best trail from another tab is listed, and dashed on its own mountain alone" {
  tab = open_game()
  expect not shows_dashes(tab, straight_up)
  save_best(tab, 66, straight_up)
  wait(200ms)
  expect listed_bests(tab)[0] == "Larch Knob 66%" and tab.count(css(".peaks .won")) == 2
  expect shows_dashes(tab, straight_up)
  choose_mountain(tab, "Marmot Ridge")
  expect not shows_dashes(tab, straight_up)
}

test "the dashed line stays for the climb, and is put away at the summit" {
  set_time_limit(2m)
  tab = open_game()
  save_best(tab, 66, straight_up)
  tab.click("Start digging")
  wait(30s)
  expect shows_dashes(tab, straight_up)
  wait(2s)
  expect tab.is_visible("The trail is open!") and not shows_dashes(tab, straight_up)
}

test "a damaged best counts as none" {
  (percent, rows) = each((66, 200), (101, 156))
  tab = open_saved(percent, List.filled(rows, 20))
  expect listed_bests(tab)[0] == "Larch Knob"
}

test "a best that's saved under no mountain's name isn't listed, and isn't lost" {
  set_time_limit(2m)
  granite = ("granite", entry_text("62", improved_line()))
  tab = open_with_entries([granite])
  expect listed_bests(tab)
    == ["Larch Knob", "Marmot Ridge", "Old Rattlebones", "Shepherd's Fell", "Cinder Cone"]
  play_to_report(tab, first_presses)
  expect tab.stored(:local, "logbook")
    == logbook_text([granite, ("larch", entry_text("48", first_line()))])
}

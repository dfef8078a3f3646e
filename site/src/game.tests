import test_tabs { BrowserTab, css, wait }
import ./helpers/pixels { canvas, color_at }
import ./helpers/playing { open_game, play_to_season }
import ./helpers/saving { open_saved, save_best }
import ./rules/slopes { good_presses }

with test_tabs

fn finish(tab: BrowserTab, presses: [Int]) {
  play_to_season(tab, presses)
  tab.click("Skip to the end")
}

fn listed(tab: BrowserTab) -> List<Text> { tab.texts(css(".peaks label")) }

test "a mountain's best score is kept through a worse try and a reload" {
  set_time_limit(3m)
  tab = open_game()
  finish(tab, [])
  expect tab.texts(css(".verdict b")) == ["51%"] and not tab.is_visible("New best")
  tab.click("Try again")
  finish(tab, good_presses(:larch))
  expect tab.is_visible("New best")
  tab.click("Try again")
  finish(tab, [])
  expect not tab.is_visible("New best")

  tab.reload()
  expect listed(tab)[..2] == ["Larch Knob 98%", "Marmot Ridge"]
  expect tab.count(css(".peaks .won")) == 3
}

test "a finished trail is kept, though the player doesn't stay for the report" {
  set_time_limit(3m)
  tab = open_game()
  play_to_season(tab, good_presses(:larch))
  if each(true, false) { tab.press("r") } else { tab.reload() }
  expect listed(tab)[0] == "Larch Knob 98%"
}

const straight_up = List.filled(156, 20)

fn has_dashes(tab: BrowserTab) -> Bool {
  any row in 0..6 { color_at(tab, canvas, 20, 30 + row).2 > 200 }
}

test "a best trail from another tab is listed, and dashed on its own mountain alone" {
  tab = open_game()
  expect not has_dashes(tab)
  save_best(tab, 66, straight_up)
  wait(200ms)
  expect listed(tab)[0] == "Larch Knob 66%" and tab.count(css(".peaks .won")) == 2
  expect has_dashes(tab)
  tab.click(css("label", showing: "Marmot Ridge"))
  expect not has_dashes(tab)
}

test "the dashed line stays for the climb, and is put away at the summit" {
  set_time_limit(2m)
  tab = open_game()
  save_best(tab, 66, straight_up)
  tab.click("Start digging")
  wait(30s)
  expect has_dashes(tab)
  wait(2s)
  expect tab.is_visible("The trail is open!") and not has_dashes(tab)
}

test "a damaged best counts as none" {
  (percent, rows) = each((66, 200), (101, 156))
  tab = open_saved(percent, List.filled(rows, 20))
  expect listed(tab)[0] == "Larch Knob"
}

// Ways to give the page a saved logbook.
import test_tabs { BrowserTab }
import ../rules/saves { entry_text, logbook_text }
import ./playing { open_game }
import ./trails { first_line }

// Saves a best trail for Larch Knob, as another tab would.
pub fn save_best(tab: BrowserTab, percent: Int, line: [Int]) {
  tab.store(:local, "logbook", logbook_text([("larch", entry_text("{percent}", line))]))
}

pub fn open_saved(percent: Int, line: [Int], is_touch: Bool = false) -> BrowserTab {
  tab = open_game(is_touch: is_touch)
  save_best(tab, percent, line)
  tab.reload()
  tab
}

// Each entry is a mountain's name, and the text that's saved for it.
pub fn open_with_entries(entries: [(Text, Text)]) -> BrowserTab {
  tab = open_game()
  tab.store(:local, "logbook", logbook_text(entries))
  tab.reload()
  tab
}

// The first trail's report, with no wait for it to be dug.
pub fn open_first_report() -> BrowserTab {
  tab = open_saved(48, first_line())
  tab.click("Rework best trail")
  tab
}

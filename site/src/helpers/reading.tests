// Ways to read back the page's words and figures.
import test_tabs { BrowserTab, css, role }

// The number that's shown under a label.
pub fn figure(tab: BrowserTab, label: Str) -> Text {
  position = tab.texts(css("dt")).find(label) else panic("there's no figure for {label}")
  tab.texts(css("dd"))[position]
}

pub fn steps_dug(tab: BrowserTab) -> Int {
  figure(tab, "Steps dug").cut(' ').0.to_int() else panic("the steps aren't a number")
}

// The crew's row, and the counts of hairpins, stones dislodged and stones fallen off.
pub fn worksite(tab: BrowserTab) -> List<Text> {
  ["{steps_dug(tab) - 1}"]
    + ["Hairpins", "Dislodged", "Fallen off"].map(label => figure(tab, label))
}

pub fn is_waiting_at_row_25(tab: BrowserTab) -> Bool {
  tab.is_visible("Start digging")
    and tab.is_visible(role(:img, "Larch Knob, with the crew heading left"))
    and worksite(tab) == ["25", "3", "16", "0"]
}

pub fn is_at_summit(tab: BrowserTab, hairpins: Int) -> Bool {
  tab.is_visible("The trail is open!")
    and figure(tab, "Steps dug") == "156 of 156"
    and figure(tab, "Hairpins") == "{hairpins}"
}

// What the report says of the chosen bend.
pub fn bend_cost(tab: BrowserTab) -> Text { tab.texts(css(".bend p")).join("|") }

pub fn fates(tab: BrowserTab) -> List<Text> {
  ["In use", "Bypassed", "Buried", "Washed out"].map(label => figure(tab, label))
}

// The report's score, its counts of steps, and the stones that were dislodged and fell off.
pub fn results(tab: BrowserTab) -> List<Text> {
  tab.texts(css(".verdict b")) + fates(tab) + [figure(tab, "Dislodged"), figure(tab, "Fallen off")]
}

pub fn news(tab: BrowserTab) -> List<Text> { tab.texts(css(".verdict .badge")) }

pub fn are_maps_this_wide(tab: BrowserTab, width: F64) -> Bool {
  ["#before", "#after"].all(map => tab.bounding_box(css(map)).width.is_near(width, 1.0))
}

// What's written on the mountain.
pub fn captions(tab: BrowserTab) -> List<Text> { tab.texts(css(".caption")) }

// Each mountain at the trailhead, with its best score if it has one.
pub fn listed_bests(tab: BrowserTab) -> List<Text> { tab.texts(css(".peaks label")) }

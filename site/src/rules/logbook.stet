// The player's best trail on each mountain.
import json { Json }
import ./grid { Column, rows }
import ./peaks { Peak }
import ./score { Percent }

// `columns` has the trail's column in each row.
pub data Entry { percent: Percent, columns: List<Column> } where columns.size == rows
pub Entry is Json

// It's keyed by the mountains' names, so that mountains can be added or reordered.
pub type Logbook { entries: Map<Text, Entry> = Map() }
pub Logbook is Json

pub fn Logbook.new() -> Logbook { Logbook {} }

// A saved logbook whose entries haven't been read yet.
data Unread is Json { entries: Map<Text, json.RawJson> }

// Returns none only if the text can't even be split into entries. It's read as a whole first, since
// that's the form that saved/ records and checks.
pub fn Logbook.from_text(text: Str) -> Logbook? {
  if json.try_decode<Logbook>(text) is some(sound) { return sound }
  damaged = try json.try_decode<Unread>(text)
  salvage(damaged.entries)
}

fn salvage(saved: Map<Text, json.RawJson>) -> Logbook {
  // Each mountain's best depends on what was saved for that mountain, and on nothing else.
  claim every peak: Peak { result.best(peak) == entry_in(saved, peak.name) }

  var logbook = Logbook()
  for name, own in saved {
    invariant every other: Text {
      logbook.entries.get(other) == if _rest.has(other) { none } else { entry_in(saved, other) }
    }

    if json.try_decode<Entry>(own.text()) is some(entry) { logbook.entries[name] = entry }
  }

  logbook
}

spec fn entry_in(saved: Map<Text, json.RawJson>, name: Str) -> Entry? {
  json.try_decode<Entry>((try saved.get(name)).text())
}

pub fn Logbook.best(self, peak: Peak) -> Entry? { @entries.get(peak.name) }

// Keeps the entry if it's the first or the best, and says whether it did.
pub fn Logbook.offer(edit self, peak: Peak, entry: Entry) -> Bool {
  claim result
    == if (old self).best(peak) is some(best) { entry.percent > best.percent } else { true }
  claim if result { @best(peak) == entry } else { identical(self, old self) }
  claim every other: Peak { other == peak or @best(other) == (old self).best(other) }

  // No mountain's best score is ever lost or lowered.
  claim every name, before in old @entries {
    @entries.get(name) is some(now) and now.percent >= before.percent
  }

  if @best(peak) is some(best) and best.percent >= entry.percent { return false }
  @entries[peak.name] = entry
  true
}

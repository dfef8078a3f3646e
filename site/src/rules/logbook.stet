// The player's best trail on each mountain.
import json { Json }
import ./grid { Column, rows }
import ./peaks { Peak }
import ./score { Percent }

// `columns` has the trail's column in each row.
pub data Entry { percent: Percent, columns: List<Column> } where columns.size == rows
pub Entry is Json

// It's keyed by the mountains' names, so that mountains can be added or reordered.
pub type Logbook { entries: Map<Text, Entry> = Map() }
pub Logbook is Json

pub fn Logbook.new() -> Logbook { Logbook {} }

pub fn Logbook.best(self, peak: Peak) -> Entry? { @entries.get(peak.name) }

// Keeps the entry if it's the first or the best, and says whether it did.
pub fn Logbook.offer(edit self, peak: Peak, entry: Entry) -> Bool {
  claim result
    == if (old self).best(peak) is some(best) { entry.percent > best.percent } else { true }
  claim if result { @best(peak) == entry } else { identical(self, old self) }
  claim every other: Peak { other == peak or @best(other) == (old self).best(other) }

  // No mountain's best score is ever lost or lowered.
  claim every name, before in old @entries {
    @entries.get(name) is some(now) and now.percent >= before.percent
  }

  if @best(peak) is some(best) and best.percent >= entry.percent { return false }
  @entries[peak.name] = entry
  true
}

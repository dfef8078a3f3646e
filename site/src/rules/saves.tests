// Saved logbooks, sound and damaged, that the tests share.
import json
import ./grid { Column, Row, rows }
import ./peaks { Peak }
import ./score { Percent }

// Each entry is a mountain's name, and the text that's saved for it.
pub fn logbook_text(entries: [(Text, Text)]) -> Text {
  `{"entries":{` + entries.map(((name, text)) => json.quote(name) + ":" + text).join(",") + "}}"
}

pub fn entry_text(percent: Str, line: List<Int>) -> Text { raw_entry(percent, json.encode(line)) }

fn raw_entry(percent: Str, columns: Str) -> Text {
  `{"percent":` + percent + `,"columns":` + columns + "}"
}

// None of these is a score, a column, a line or a whole best.
pub const junk: List<Text> = [
  "null", "true", "-1", "101", "0.5", "1e999", "123456789012345678901234567890", `"high"`,
  `"\ud800"`, "[]", "\{}", `{"a":1,"a":2}`, "[".repeat(300) + "]".repeat(300),
]

pub type Junk = Int where 0 <= it < junk.size

pub type Saved =
  | nothing
  | sound(Percent, Column)
  | short_line(Row)
  | long_line
  | junk_column(Row, Junk)
  | junk_line(Junk)
  | junk_score(Junk)
  | junk_entry(Junk)

fn text_of(saved: Saved) -> Text? {
  line = List.filled(rows, 20)
  match saved {
    :nothing => none
    :sound(percent, column) => entry_text("{percent}", List.filled(rows, Int(column)))
    :short_line(size) => entry_text("50", line[..size])
    :long_line => entry_text("50", line + [20])
    :junk_column(row, kind) => {
      var columns = line.map(column => "{column}")
      columns[row] = junk[kind]
      raw_entry("50", "[" + columns.join(",") + "]")
    }
    :junk_line(kind) => raw_entry("50", junk[kind])
    :junk_score(kind) => entry_text(junk[kind], line)
    :junk_entry(kind) => junk[kind]
  }
}

// `saved` says what there is for each mountain, in their order.
pub fn logbook_of(saved: [Saved]) -> Text {
  logbook_text(
    Peak.all.filter_map(peak => text_of(saved[Int(peak)]).map(text => (Text(peak.name), text)))
  )
}

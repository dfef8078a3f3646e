import ../grid { Row }
import ../peaks { Peak }
import ../slopes { climb_of, line_of, start_of }

// The crew has reached this row, and any presses there are still waiting.
fn part_way(peak: Peak, presses: [Int], row: Int) -> Climb {
  var climb = start_of(peak)
  loop {
    for _ in 0..presses.count(press => press == climb.trail.end().row) { climb.call_turn() }
    if climb.trail.end().row >= row { return climb }
    climb.advance()
  }
}

fn finished_on(line: [Column], take climb: Climb) -> Climb {
  climb.finish_on(line)
  climb
}

fn first_line() -> List<Column> { climb_of(:larch, [8, 16, 25]).trail.columns() }

test "a finishing crew makes for the line, once the waiting presses have made their hairpins" {
  (presses, row, hairpins) = each(
    ([8, 16, 25].list(), 30, [8, 16, 25, 58, 99, 127, 143, 151].list()),
    ([8, 14].list(), 23, [8, 14, 23, 58, 99, 127, 143, 151].list()),
    ([8, 16, 25, 45].list(), 50, [8, 16, 25, 45, 50, 63, 99, 127, 143, 151].list()),
    ([8, 16, 25, 45].list(), 45, [8, 16, 25, 45, 46, 59, 99, 127, 143, 151].list()),
    (List<Int>(), 12, [12, 20, 25, 58, 99, 127, 143, 151].list()),
    ([8, 16, 25, 146].list(), 154, [8, 16, 25, 58, 99, 127, 143, 146, 148, 154].list()),
  )
  expect finished_on(first_line(), part_way(:larch, presses, row)).trail.hairpin_rows() == hairpins
}

test "a finishing crew keeps the line from where they meet, and may never meet it" {
  line = first_line()
  met = finished_on(line, part_way(:larch, [8, 14], 23)).trail.columns()
  expect met[24] != line[24] and met[25..] == line[25..]
  short = finished_on(line, part_way(:larch, [8, 16, 25, 146], 154))
  expect short.trail.end().column == line[top_row] - 2
}

test "every waiting press makes its hairpin, though the crew is on the line" {
  climb = finished_on(first_line(), part_way(:larch, [8, 16, 25, 45, 45, 45], 45))
  expect climb.trail.hairpin_rows()[3..8] == [45, 46, 47, 48, 60]
}

test "finishing changes nothing once the last step is dug, even with a press waiting" {
  climb = part_way(:larch, [top_row], top_row)
  after = finished_on(first_line(), climb)
  expect after.trail == climb.trail and after.rockfall == climb.rockfall
}

// The columns of a finished climb, worked out from README.md's words.
fn slow_finish(start: Climb, line: [Column]) -> List<Int> {
  var columns = line_of(start), taps = start.turns_owed
  for row in columns.size..rows {
    (before, here) = (columns[row - 2], columns[row - 1])
    wanted = if taps > 0 {
      before
    } else if line[row] == here {
      2 * here - before
    } else if line[row] < here {
      here - 1
    } else {
      here + 1
    }

    next = if is_on_mountain(wanted, row) { wanted } else { 2 * here - wanted }
    if taps > 0 and next == before { taps -= 1 }
    columns.push(next)
  }

  columns
}

test "a finish on any line, sound or damaged, matches a plain model and a climb by hand" (
  peak: Peak,
  earlier: List<Row>,
  damage: List<(Row, Column)>,
  presses: List<Row>,
  row: Row,
  waiting: u8,
) {
  set_time_limit(2m)
  var line = climb_of(peak, earlier.map(press => Int(press))).trail.columns()
  var start = part_way(peak, presses.map(press => Int(press)), row)
  for _ in 0..waiting % 5 { start.call_turn() }
  for is_damaged in [false, true] {
    if is_damaged {
      for (at, column) in damage { line[at] = column }
    }

    climb = finished_on(line, start)
    expect line_of(climb) == slow_finish(start, line)
    by_hand = climb_of(peak, climb.trail.hairpin_rows())
    expect climb.ground == by_hand.ground and climb.rockfall == by_hand.rockfall
  }
}

test "a line that goes straight up, or through the sky, is followed as closely as a trail can" {
  column = each(0, 20, 26, 27, 52)
  (line, start) = (List.filled(rows, Column(column)), part_way(:larch, [], 1))
  expect line_of(finished_on(line, start)) == slow_finish(start, line)
}

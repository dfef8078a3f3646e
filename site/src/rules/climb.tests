import ./grid { Row, all_spots, top_row }
import ./ground { Cover }
import ./peaks { Peak, is_on_mountain }
import ./season { Season }
import ./slopes { climb_of, climb_on, climbed, even_slope, line_of, start_of, zigzag }

test "each press makes a hairpin" {
  expect line_of(climb_on(:meadow, [3, 5]))[..8] == [26, 27, 28, 29, 28, 27, 28, 29]
}

test "two presses within one step make two hairpins" {
  expect line_of(climb_on(:meadow, [3, 3]))[..7] == [26, 27, 28, 29, 28, 29, 30]
}

test "left alone, the crew turns at the edge of the mountain" {
  expect line_of(climb_on(:meadow, []))[23..28] == [49, 50, 51, 50, 49]
}

test "a press at the very edge turns the crew just once" {
  expect climb_on(:meadow, [25]).trail == climb_on(:meadow, []).trail
}

test "any presses lead to the summit, and the ground is dug along the trail alone" (
  presses: List<Row>,
) {
  climb = climb_on(:meadow, presses.map(row => Int(row)))
  expect all_spots().filter(spot => climb.ground.at(spot).is_trail) == climb.trail.steps
}

test "a hairpin digs out 14 stones in scree, 8 on a crag, 5 in a meadow and 3 in forest" {
  (cover, stones) = each((Cover.scree, 14), (Cover.crag, 8), (Cover.meadow, 5), (Cover.forest, 3))
  var climb = Climb(even_slope(cover), 1)
  climb.call_turn()
  climb.advance()
  expect climb.trail.hairpins() == 1
  expect climb.rockfall.stones.map(stone => stone.path[0])
    == List.filled(stones, climb.trail.steps[1])
}

test "stones come to rest on the trail below" {
  climb = climb_on(:scree, zigzag(6))
  expect climb.trail.steps.sum(step => climb.rockfall.pile_at(step)) > 50
}

test "ordinary digging dislodges a stone at about every other step in scree, and fewer in forest" {
  (cover, fewest, most) = each((Cover.scree, 55, 90), (Cover.forest, 5, 28))
  climb = climb_on(cover, [], seed: each(1, 2, 3))
  dug = climb.rockfall.stones.count(stone => not climb.trail.turns_at(stone.path[0].row))
  expect fewest <= dug <= most
}

test "a climb's stones depend on its seed, and on nothing else but the ground and the turns" {
  stones = [u64(1), 1, 2].map(seed => climb_on(:scree, [9], seed: seed).rockfall.stones)
  expect stones[0] == stones[1] and stones[0] != stones[2]
}

fn back_on_larch(presses: [Int], position: Int) -> Climb {
  Climb.before_bend(Peak.larch.ground(), Peak.larch.seed, climb_of(:larch, presses).trail, position)
}

test "going back keeps the hairpin before the bend, with its stones, even if the edge forced it" {
  (presses, position, hairpins, stones, fallen) =
    each(([8, 16, 25].list(), 3, 3, 16, 0), (List<Int>(), 1, 1, 13, 1))
  climb = back_on_larch(presses, position)
  expect climb.trail.hairpin_rows().last() == 25 and climb.trail.end().row == 26
  expect climb.trail.hairpins() == hairpins and climb.next_heading() == :left
  expect climb.rockfall.dislodged() == stones and climb.rockfall.fallen == fallen
}

test "going back before the first bend leaves the mountain as it was at the start" {
  (climb, fresh) = (back_on_larch([1, 9], 0), start_of(:larch))
  expect climb.trail == fresh.trail and climb.ground == fresh.ground
  expect climb.rockfall.dislodged() == 0 and climb.turns_owed == 0
}

test "presses that were waiting at the hairpin are forgotten" {
  climb = back_on_larch([5, 5, 5, 5], 1)
  expect climb.trail.hairpin_rows() == [5] and climb.turns_owed == 0
}

test "however often a trail is reworked, it has the stones and season of one that's dug in one go" (
  peak: Peak,
  first: List<Row>,
  second: List<Row>,
  third: List<Row>,
  pick: Row,
) {
  set_time_limit(2m)
  var climb = climb_of(peak, first.map(row => Int(row)))
  for presses in [second, third] {
    position = pick % climb.trail.hairpins()
    kept_row = ([0] + climb.trail.hairpin_rows())[position]
    waiting = Climb.before_bend(peak.ground(), peak.seed, climb.trail, position)
    expect waiting.trail.steps == climb.trail.steps[..kept_row + 2] and waiting.turns_owed == 0
    expect waiting.rockfall.stones
      == climb.rockfall.stones.filter(stone => stone.path[0].row <= kept_row)
    climb = climbed(waiting, presses.map(row => Int(row)))
  }

  in_one_go = climb_of(peak, climb.trail.hairpin_rows())
  expect climb.trail == in_one_go.trail and climb.rockfall == in_one_go.rockfall
  expect Season(climb, peak.seed) == Season(in_one_go, peak.seed)
}

// The crew has reached this row, and any presses there are still waiting.
fn part_way(peak: Peak, presses: [Int], row: Int) -> Climb {
  var climb = start_of(peak)
  loop {
    for _ in 0..presses.count(press => press == climb.trail.end().row) { climb.call_turn() }
    if climb.trail.end().row >= row { return climb }
    climb.advance()
  }
}

fn finished_on(line: [Column], take climb: Climb) -> Climb {
  climb.finish_on(line)
  climb
}

fn first_line() -> List<Column> { climb_of(:larch, [8, 16, 25]).trail.columns() }

test "a finishing crew makes for the line, once the waiting presses have made their hairpins" {
  (presses, row, hairpins) = each(
    ([8, 16, 25].list(), 30, [8, 16, 25, 58, 99, 127, 143, 151].list()),
    ([8, 14].list(), 23, [8, 14, 23, 58, 99, 127, 143, 151].list()),
    ([8, 16, 25, 45].list(), 50, [8, 16, 25, 45, 50, 63, 99, 127, 143, 151].list()),
    ([8, 16, 25, 45].list(), 45, [8, 16, 25, 45, 46, 59, 99, 127, 143, 151].list()),
    (List<Int>(), 12, [12, 20, 25, 58, 99, 127, 143, 151].list()),
    ([8, 16, 25, 146].list(), 154, [8, 16, 25, 58, 99, 127, 143, 146, 148, 154].list()),
  )
  expect finished_on(first_line(), part_way(:larch, presses, row)).trail.hairpin_rows() == hairpins
}

test "a finishing crew keeps the line from where they meet, and may never meet it" {
  line = first_line()
  met = finished_on(line, part_way(:larch, [8, 14], 23)).trail.columns()
  expect met[24] != line[24] and met[25..] == line[25..]
  short = finished_on(line, part_way(:larch, [8, 16, 25, 146], 154))
  expect short.trail.end().column == line[top_row] - 2
}

test "every waiting press makes its hairpin, though the crew is on the line" {
  climb = finished_on(first_line(), part_way(:larch, [8, 16, 25, 45, 45, 45], 45))
  expect climb.trail.hairpin_rows()[3..8] == [45, 46, 47, 48, 60]
}

test "finishing changes nothing once the last step is dug, even with a press waiting" {
  climb = part_way(:larch, [top_row], top_row)
  after = finished_on(first_line(), climb)
  expect after.trail == climb.trail and after.rockfall == climb.rockfall
}

// The columns of a finished climb, worked out from the ticket's words.
fn slow_finish(start: Climb, line: [Column]) -> List<Int> {
  var columns = line_of(start), taps = start.turns_owed
  for row in columns.size..rows {
    (before, here) = (columns[row - 2], columns[row - 1])
    wanted = if taps > 0 {
      before
    } else if line[row] == here {
      2 * here - before
    } else if line[row] < here {
      here - 1
    } else {
      here + 1
    }

    next = if is_on_mountain(wanted, row) { wanted } else { 2 * here - wanted }
    if taps > 0 and next == before { taps -= 1 }
    columns.push(next)
  }

  columns
}

test "a finish on any line, sound or damaged, matches a plain model and a climb by hand" (
  peak: Peak,
  earlier: List<Row>,
  damage: List<(Row, Column)>,
  presses: List<Row>,
  row: Row,
  waiting: u8,
) {
  set_time_limit(2m)
  var line = climb_of(peak, earlier.map(press => Int(press))).trail.columns()
  var start = part_way(peak, presses.map(press => Int(press)), row)
  for _ in 0..waiting % 5 { start.call_turn() }
  for is_damaged in [false, true] {
    if is_damaged {
      for (at, column) in damage { line[at] = column }
    }

    climb = finished_on(line, start)
    expect line_of(climb) == slow_finish(start, line)
    by_hand = climb_of(peak, climb.trail.hairpin_rows())
    expect climb.ground == by_hand.ground and climb.rockfall == by_hand.rockfall
  }
}

test "a line that goes straight up, or through the sky, is followed as closely as a trail can" {
  column = each(0, 20, 26, 27, 52)
  (line, start) = (List.filled(rows, Column(column)), part_way(:larch, [], 1))
  expect line_of(finished_on(line, start)) == slow_finish(start, line)
}

import ../grid { Row }
import ../peaks { Peak }
import ../season { Season }
import ../slopes { climb_of, climbed, start_of }

fn back_on_larch(presses: [Int], position: Int) -> Climb {
  Climb.before_bend(Peak.larch.ground(), Peak.larch.seed, climb_of(:larch, presses).trail, position)
}

test "going back keeps the hairpin before the bend, with its stones, even if the edge forced it" {
  (presses, position, hairpins, stones, fallen) =
    each(([8, 16, 25].list(), 3, 3, 16, 0), (List<Int>(), 1, 1, 13, 1))
  climb = back_on_larch(presses, position)
  expect climb.trail.hairpin_rows().last() == 25 and climb.trail.end().row == 26
  expect climb.trail.hairpins() == hairpins and climb.next_heading() == :left
  expect climb.rockfall.dislodged() == stones and climb.rockfall.fallen == fallen
}

test "going back before the first bend leaves the mountain as it was at the start" {
  (climb, fresh) = (back_on_larch([1, 9], 0), start_of(:larch))
  expect climb.trail == fresh.trail and climb.ground == fresh.ground
  expect climb.rockfall.dislodged() == 0 and climb.turns_owed == 0
}

test "presses that were waiting at the hairpin are forgotten" {
  climb = back_on_larch([5, 5, 5, 5], 1)
  expect climb.trail.hairpin_rows() == [5] and climb.turns_owed == 0
}

test "however often a trail is reworked, it has the stones and season of one that's dug in one go" (
  peak: Peak,
  first: List<Row>,
  second: List<Row>,
  third: List<Row>,
  pick: Row,
) {
  set_time_limit(2m)
  var climb = climb_of(peak, first.map(row => Int(row)))
  for presses in [second, third] {
    position = pick % climb.trail.hairpins()
    kept_row = ([0] + climb.trail.hairpin_rows())[position]
    waiting = Climb.before_bend(peak.ground(), peak.seed, climb.trail, position)
    expect waiting.trail.steps == climb.trail.steps[..kept_row + 2] and waiting.turns_owed == 0
    expect waiting.rockfall.stones
      == climb.rockfall.stones.filter(stone => stone.path[0].row <= kept_row)
    climb = climbed(waiting, presses.map(row => Int(row)))
  }

  in_one_go = climb_of(peak, climb.trail.hairpin_rows())
  expect climb.trail == in_one_go.trail and climb.rockfall == in_one_go.rockfall
  expect Season(climb, peak.seed) == Season(in_one_go, peak.seed)
}

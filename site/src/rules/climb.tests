import ./grid { Row, all_spots }
import ./ground { Cover }
import ./peaks { Peak }
import ./season { Season }
import ./slopes { climbed, even_slope, zigzag }

fn climb_on(cover: Cover, presses: [Int]) -> Climb { climbed(Climb(even_slope(cover), 1), presses) }

fn first_columns(climb: Climb, count: Int) -> List<Int> {
  climb.trail.steps[..count].map(step => Int(step.column))
}

test "each press makes a hairpin" {
  expect first_columns(climb_on(:meadow, [3, 5]), 8) == [26, 27, 28, 29, 28, 27, 28, 29]
}

test "two presses within one step make two hairpins" {
  expect first_columns(climb_on(:meadow, [3, 3]), 7) == [26, 27, 28, 29, 28, 29, 30]
}

test "left alone, the crew turns at the edge of the mountain" {
  expect first_columns(climb_on(:meadow, []), 28)[23..] == [49, 50, 51, 50, 49]
}

test "a press at the very edge turns the crew just once" {
  expect climb_on(:meadow, [25]).trail == climb_on(:meadow, []).trail
}

test "any presses lead to the summit, and the ground is dug along the trail alone" (
  presses: List<Row>,
) {
  climb = climb_on(:meadow, presses.map(row => Int(row)))
  expect all_spots().filter(spot => climb.ground.at(spot).is_trail) == climb.trail.steps
}

test "a hairpin digs out 14 stones in scree, 8 on a crag, 5 in a meadow and 3 in forest" {
  (cover, stones) = each((Cover.scree, 14), (Cover.crag, 8), (Cover.meadow, 5), (Cover.forest, 3))
  var climb = Climb(even_slope(cover), 1)
  climb.call_turn()
  climb.advance()
  expect climb.trail.hairpins() == 1
  expect climb.rockfall.stones.map(stone => stone.path[0])
    == List.filled(stones, climb.trail.steps[1])
}

test "stones come to rest on the trail below" {
  climb = climb_on(:scree, zigzag(6))
  expect climb.trail.steps.sum(step => climb.rockfall.pile_at(step)) > 50
}

test "ordinary digging dislodges a stone at about every other step in scree, and fewer in forest" {
  (cover, fewest, most) = each((Cover.scree, 55, 90), (Cover.forest, 5, 28))
  climb = climbed(Climb(even_slope(cover), each(1, 2, 3)), [])
  dug = climb.rockfall.stones.count(stone => not climb.trail.turns_at(stone.path[0].row))
  expect fewest <= dug <= most
}

test "a climb's stones depend on its seed, and on nothing else but the ground and the turns" {
  stones = [u64(1), 1, 2].map(seed => climbed(Climb(even_slope(:scree), seed), [9]).rockfall.stones)
  expect stones[0] == stones[1] and stones[0] != stones[2]
}

fn climb_of(peak: Peak, presses: [Int]) -> Climb {
  climbed(Climb(peak.ground(), peak.seed), presses)
}

fn back_on_larch(presses: [Int], position: Int) -> Climb {
  Climb.before_bend(Peak.larch.ground(), Peak.larch.seed, climb_of(:larch, presses).trail, position)
}

test "going back keeps the hairpin before the bend, with its stones, even if the edge forced it" {
  (presses, position, hairpins, stones, fallen) =
    each(([8, 16, 25].list(), 3, 3, 16, 0), (List<Int>(), 1, 1, 13, 1))
  climb = back_on_larch(presses, position)
  expect climb.trail.hairpin_rows().last() == 25 and climb.trail.end().row == 26
  expect climb.trail.hairpins() == hairpins and climb.next_heading() == :left
  expect climb.rockfall.dislodged() == stones and climb.rockfall.fallen == fallen
}

test "going back before the first bend leaves the mountain as it was at the start" {
  (climb, fresh) = (back_on_larch([1, 9], 0), Climb(Peak.larch.ground(), Peak.larch.seed))
  expect climb.trail == fresh.trail and climb.ground == fresh.ground
  expect climb.rockfall.dislodged() == 0 and climb.turns_owed == 0
}

test "presses that were waiting at the hairpin are forgotten" {
  climb = back_on_larch([5, 5, 5, 5], 1)
  expect climb.trail.hairpin_rows() == [5] and climb.turns_owed == 0
}

test "however often a trail is reworked, it has the stones and season of one that's dug in one go" (
  peak: Peak,
  first: List<Row>,
  second: List<Row>,
  third: List<Row>,
  pick: Row,
) {
  set_time_limit(2m)
  var climb = climb_of(peak, first.map(row => Int(row)))
  for presses in [second, third] {
    position = pick % climb.trail.hairpins()
    kept_row = ([0] + climb.trail.hairpin_rows())[position]
    waiting = Climb.before_bend(peak.ground(), peak.seed, climb.trail, position)
    expect waiting.trail.steps == climb.trail.steps[..kept_row + 2] and waiting.turns_owed == 0
    expect waiting.rockfall.stones
      == climb.rockfall.stones.filter(stone => stone.path[0].row <= kept_row)
    climb = climbed(waiting, presses.map(row => Int(row)))
  }

  in_one_go = climb_of(peak, climb.trail.hairpin_rows())
  expect climb.trail == in_one_go.trail and climb.rockfall == in_one_go.rockfall
  expect Season(climb, peak.seed) == Season(in_one_go, peak.seed)
}

import ./grid { Row, all_spots }
import ./ground { Cover }
import ./slopes { climb_on, even_slope, line_of, zigzag }

test "each press makes a hairpin" {
  expect line_of(climb_on(:meadow, [3, 5]))[..8] == [26, 27, 28, 29, 28, 27, 28, 29]
}

test "two presses within one step make two hairpins" {
  expect line_of(climb_on(:meadow, [3, 3]))[..7] == [26, 27, 28, 29, 28, 29, 30]
}

test "left alone, the crew turns at the edge of the mountain" {
  expect line_of(climb_on(:meadow, []))[23..28] == [49, 50, 51, 50, 49]
}

test "a press at the very edge turns the crew just once" {
  expect climb_on(:meadow, [25]).trail == climb_on(:meadow, []).trail
}

test "any presses lead to the summit, and the ground is dug along the trail alone" (
  presses: List<Row>,
) {
  climb = climb_on(:meadow, presses.map(row => Int(row)))
  expect all_spots().filter(spot => climb.ground.at(spot).is_trail) == climb.trail.steps
}

test "a hairpin digs out 14 stones in scree, 8 on a crag, 5 in a meadow and 3 in forest" {
  (cover, stones) = each((Cover.scree, 14), (Cover.crag, 8), (Cover.meadow, 5), (Cover.forest, 3))
  var climb = Climb(even_slope(cover), 1)
  climb.call_turn()
  climb.advance()
  expect climb.trail.hairpins() == 1
  expect climb.rockfall.stones.map(stone => stone.path[0])
    == List.filled(stones, climb.trail.steps[1])
}

test "stones come to rest on the trail below" {
  climb = climb_on(:scree, zigzag(6))
  expect climb.trail.steps.sum(step => climb.rockfall.pile_at(step)) > 50
}

test "ordinary digging dislodges a stone at about every other step in scree, and fewer in forest" {
  (cover, fewest, most) = each((Cover.scree, 55, 90), (Cover.forest, 5, 28))
  climb = climb_on(cover, [], seed: each(1, 2, 3))
  dug = climb.rockfall.stones.count(stone => not climb.trail.turns_at(stone.path[0].row))
  expect fewest <= dug <= most
}

test "a climb's stones depend on its seed, and on nothing else but the ground and the turns" {
  stones = [u64(1), 1, 2].map(seed => climb_on(:scree, [9], seed: seed).rockfall.stones)
  expect stones[0] == stones[1] and stones[0] != stones[2]
}

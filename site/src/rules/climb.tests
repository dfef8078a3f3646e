import ./grid { Row, all_spots }
import ./ground { Cover }
import ./slopes { climbed, even_slope, zigzag }

fn climb_on(cover: Cover, presses: [Int]) -> Climb { climbed(Climb(even_slope(cover), 1), presses) }

fn first_columns(climb: Climb, count: Int) -> List<Int> {
  climb.trail.steps[..count].map(step => Int(step.column))
}

test "each press makes a hairpin" {
  expect first_columns(climb_on(:meadow, [3, 5]), 8) == [26, 27, 28, 29, 28, 27, 28, 29]
}

test "two presses within one step make two hairpins" {
  expect first_columns(climb_on(:meadow, [3, 3]), 7) == [26, 27, 28, 29, 28, 29, 30]
}

test "left alone, the crew turns at the edge of the mountain" {
  expect first_columns(climb_on(:meadow, []), 28)[23..] == [49, 50, 51, 50, 49]
}

test "a press at the very edge turns the crew just once" {
  expect climb_on(:meadow, [25]).trail == climb_on(:meadow, []).trail
}

test "any presses lead to the summit, and the ground is dug along the trail alone" (
  presses: List<Row>,
) {
  climb = climb_on(:meadow, presses.map(row => Int(row)))
  expect all_spots().filter(spot => climb.ground.at(spot).is_trail) == climb.trail.steps
}

test "a hairpin in scree digs out 14 stones, and one in a meadow 5" {
  (cover, stones) = each((Cover.scree, 14), (Cover.meadow, 5))
  var climb = Climb(even_slope(cover), 1)
  climb.call_turn()
  climb.advance()
  expect climb.trail.hairpins() == 1
  expect climb.rockfall.stones.map(stone => stone.path[0])
    == List.filled(stones, climb.trail.steps[1])
}

test "stones come to rest on the trail below" {
  climb = climb_on(:scree, zigzag(6))
  expect climb.trail.steps.sum(step => climb.rockfall.pile_at(step)) > 50
}

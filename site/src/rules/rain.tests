import ./ground { Cover }
import ./slopes { even_slope }

fn at_row(row: Int) -> Spot { Spot { column: 20, row } }

// A shortcut runs straight up from a step of trail in row 50 to row 70.
fn after_storms(storms: Int, hikers: Int, cover: Cover = :meadow) -> (Ground, Rockfall) {
  var ground = even_slope(cover), rockfall = Rockfall(), rng = random.new(1)
  ground.dig(at_row(50))
  for _ in 0..hikers {
    for row in 50..=70 { ground.trample(at_row(row)) }
  }

  for _ in 0..storms { storm(edit ground, edit rockfall, edit rng) }
  (ground, rockfall)
}

test "rain changes nothing where hardly anyone has left the trail" {
  hikers = each(0, 2)
  expect after_storms(4, hikers) == after_storms(0, hikers)
}

test "rain cuts a shortcut deepest at its foot, and spares the ground beside it" {
  (ground, _) = after_storms(1, 14)
  expect [71, 70, 69, 51, 50].map(row => ground.at(at_row(row)).gully) == [0, 5, 6, 20, 0]
  expect ground.at(at_row(51)).height() == 5080
  expect ground.at(Spot { column: 21, row: 60 }).gully == 0
}

test "the trail is washed out once the gully above it is deep enough" {
  (storms, is_washed_out) = each((1, false), (2, true))
  expect after_storms(storms, 14).0.at(at_row(50)).is_washed_out == is_washed_out
}

test "a gully stops deepening at 90 cm" { expect after_storms(9, 24).0.at(at_row(51)).gully == 90 }

test "stones that the rain loosens start in a gully" {
  (ground, rockfall) = after_storms(4, 24, cover: :scree)
  expect rockfall.dislodged() > 0
  expect rockfall.stones.all(stone => ground.at(stone.path[0]).gully >= real_gully)
}

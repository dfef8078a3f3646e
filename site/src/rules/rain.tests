import ./ground { Cover }
import ./slopes { even_slope }

fn at_row(row: Int) -> Spot { Spot { column: 20, row } }

// A shortcut runs straight up from a step of trail in row 50 to row 70.
fn after_storms(storms: Int, hikers: Int, cover: Cover = :meadow) -> (Ground, Rockfall) {
  var ground = even_slope(cover), rockfall = Rockfall(), rng = random.new(1)
  ground.dig(at_row(50))
  for _ in 0..hikers {
    for row in 50..=70 { ground.trample(at_row(row)) }
  }

  for _ in 0..storms { storm(edit ground, edit rockfall, edit rng) }
  (ground, rockfall)
}

test "rain changes nothing where hardly anyone has left the trail" {
  hikers = each(0, 2)
  expect after_storms(4, hikers) == after_storms(0, hikers)
}

test "rain cuts a shortcut deepest at its foot, and spares the ground beside it" {
  (ground, _) = after_storms(1, 14)
  expect [71, 70, 69, 51, 50].map(row => ground.at(at_row(row)).gully) == [0, 5, 6, 20, 0]
  expect ground.at(at_row(51)).height() == 5080
  expect ground.at(Spot { column: 21, row: 60 }).gully == 0
}

test "the trail is washed out once the gully above it is deep enough" {
  (storms, is_washed_out) = each((1, false), (2, true))
  expect after_storms(storms, 14).0.at(at_row(50)).is_washed_out == is_washed_out
}

test "a gully stops deepening at 90 cm" { expect after_storms(9, 24).0.at(at_row(51)).gully == 90 }

test "stones that the rain loosens start in a gully" {
  (ground, rockfall) = after_storms(4, 24, cover: :scree)
  expect rockfall.dislodged() > 0
  expect rockfall.stones.all(stone => ground.at(stone.path[0]).gully >= real_gully)
}

test "the more hikers have crossed, the deeper a storm cuts, from 3 of them up to 24" {
  (hikers, depth) = each((2, 0), (3, 4), (7, 10), (21, 30), (24, 34), (60, 34))
  expect after_storms(1, hikers).0.at(at_row(51)).gully == depth
}

test "water follows a slanting track, and where two tracks meet the longer one counts" {
  var ground = even_slope(:meadow), rockfall = Rockfall(), rng = random.new(1)
  side = each(-1, 1)
  worn = List.filled_by(6, i => Spot { column: 20 + side * i, row: 50 + i }) + [at_row(51)]
  for _ in 0..14 {
    for spot in worn { ground.trample(spot) }
  }

  storm(edit ground, edit rockfall, edit rng)
  expect worn.map(spot => Int(ground.at(spot).gully)) == [10, 9, 8, 7, 6, 5, 5]
}

test "a gully sheds stones by how loose its ground is" {
  // Its 20 cells have 2,000 chances, each of 14 in 60 for scree and 3 in 60 for forest.
  (cover, fewest, most) = each((Cover.scree, 400, 530), (Cover.forest, 70, 130))
  expect fewest <= after_storms(100, 24, cover: cover).1.dislodged() <= most
}

test "a gully washes out the trail below it, but not the open slope" {
  (ground, _) = after_storms(4, 24)
  expect grid.all_spots().filter(spot => ground.at(spot).is_washed_out) == [at_row(50)]
}

import ./grid { all_spots }
import ./ground { Patch }
import ./peaks { Peak }
import ./slopes { even_slope }

fn dropped(count: Int, ground: Ground, from: Spot) -> Rockfall {
  var rockfall = Rockfall(), rng = random.new(1)
  for _ in 0..count { rockfall.dislodge(ground, from, edit rng) }
  rockfall
}

const midway = Spot { column: 26, row: 60 }

test "a forest stops stones within a few rows" {
  rockfall = dropped(50, even_slope(:forest), midway)
  expect (rockfall.resting(), rockfall.fallen) == (50, 0)
  expect rockfall.stones.all(stone => 56 <= stone.end().row < 60)
}

test "stones run off the bottom of bare rock" {
  rockfall = dropped(50, even_slope(:crag), midway)
  expect (rockfall.resting(), rockfall.fallen) == (0, 50)
}

test "a stone stops in a hollow, however fast it's going" {
  ground = Ground(spot => Patch { cover: :crag, level: (spot.row - 20).abs() * 100 })
  expect dropped(50, ground, midway).stones.all(stone => stone.end().row == 20)
}

test "a stone goes round a knoll and not over it" {
  knoll = Spot { column: 26, row: 59 }
  ground =
    Ground(spot => Patch { cover: :crag, level: if spot == knoll { 6001 } else { spot.row * 100 } })
  expect dropped(50, ground, midway).stones.all(stone => stone.path[1].column != 26)
}

test "on a real mountain, the piles are where the stones stopped" {
  rockfall = dropped(40, each(Peak.all).ground(), Spot { column: 26, row: each(3, 80, 150) })
  for spot in all_spots() {
    here = rockfall.stones.count(stone => stone.end() == spot and not stone.has_fallen)
    expect rockfall.pile_at(spot) == here
  }

  expect rockfall.resting() + rockfall.fallen == 40
}

test "a stone at the mountain's edge doesn't roll into the sky, though that's the steepest way" {
  ground = Ground(spot => Patch {
    cover: if spot.column > 26 { :sky } else { :crag },
    level: spot.row * 100 - if spot.column > 26 { 900 } else { 0 },
  })

  rockfall = dropped(50, ground, midway)
  expect rockfall.fallen == 50
  expect rockfall.stones.all(stone => stone.path.all(spot => spot.column <= 26))
}

test "a stone usually takes the steepest way down, which needn't be the longest drop" {
  // Straight down it drops 100 cm in 2 m, and to either side 200 cm in over 6 m.
  ground = Ground(spot => Patch {
    cover: :forest,
    level: spot.row * 100 - if spot.column == 26 { 0 } else { 100 },
  })

  // One stone in five picks any of the three ways, so 867 of 1,000 should go straight.
  columns = dropped(1000, ground, midway).stones.map(stone => Int(stone.path[1].column))
  expect 830 < columns.count(column => column == 26) < 900
  expect columns.has(25) and columns.has(27)
}

test "a stone that runs out of speed in the bottom row rests there" {
  start = Spot { column: 26, row: 1 }
  rockfall = dropped(50, even_slope(:forest), start)
  expect rockfall.stones.all(stone => stone.end().row == 0)
  expect rockfall.fallen > 0 and rockfall.resting() > 0
}

test "a meadow slows stones to a stop, and scree lets most of them run" {
  high = Spot { column: 26, row: 100 }
  expect dropped(100, even_slope(:meadow), high).fallen == 0
  expect dropped(100, even_slope(:scree), high).fallen > 90
}

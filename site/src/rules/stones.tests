import ./grid { all_spots }
import ./ground { Patch }
import ./peaks { Peak }
import ./slopes { even_slope }

fn dropped(count: Int, ground: Ground, from: Spot) -> Rockfall {
  var rockfall = Rockfall(), rng = random.new(1)
  for _ in 0..count { rockfall.dislodge(ground, from, edit rng) }
  rockfall
}

const midway = Spot { column: 26, row: 60 }

test "a forest stops stones within a few rows" {
  rockfall = dropped(50, even_slope(:forest), midway)
  expect (rockfall.resting(), rockfall.fallen) == (50, 0)
  expect rockfall.stones.all(stone => 56 <= stone.end().row < 60)
}

test "stones run off the bottom of bare rock" {
  rockfall = dropped(50, even_slope(:crag), midway)
  expect (rockfall.resting(), rockfall.fallen) == (0, 50)
}

test "a stone stops in a hollow, however fast it's going" {
  ground = Ground(spot => Patch { cover: :crag, level: (spot.row - 20).abs() * 100 })
  expect dropped(50, ground, midway).stones.all(stone => stone.end().row == 20)
}

test "a stone goes round a knoll and not over it" {
  knoll = Spot { column: 26, row: 59 }
  ground =
    Ground(spot => Patch { cover: :crag, level: if spot == knoll { 6001 } else { spot.row * 100 } })
  expect dropped(50, ground, midway).stones.all(stone => stone.path[1].column != 26)
}

test "on a real mountain, the piles are where the stones stopped" {
  rockfall = dropped(40, each(Peak.all).ground(), Spot { column: 26, row: each(3, 80, 150) })
  for spot in all_spots() {
    here = rockfall.stones.count(stone => stone.end() == spot and not stone.has_fallen)
    expect rockfall.pile_at(spot) == here
  }

  expect rockfall.resting() + rockfall.fallen == 40
}

test "a stone at the mountain's edge doesn't roll into the sky, though that's the steepest way" {
  ground = Ground(spot => Patch {
    cover: if spot.column > 26 { :sky } else { :crag },
    level: spot.row * 100 - if spot.column > 26 { 900 } else { 0 },
  })

  rockfall = dropped(50, ground, midway)
  expect rockfall.fallen == 50
  expect rockfall.stones.all(stone => stone.path.all(spot => spot.column <= 26))
}

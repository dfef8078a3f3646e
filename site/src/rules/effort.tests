import random
import ./ground { Cover, Patch }
import ./slopes { even_slope }

const straight_up: List<Spot> = List.filled_by(4, row => Spot { column: 9, row })
const traverse: List<Spot> = List.filled_by(4, row => Spot { column: 9 + row, row })

test "going straight up is short and steep, and feels longer on rougher ground" {
  (cover, distance) =
    each((Cover.meadow, 840), (Cover.scree, 1200), (Cover.forest, 3720), (Cover.crag, 6600))
  expect effort_of(even_slope(cover), Rockfall(), straight_up)
    == Effort { distance, steepness: 150 }
}

test "a traverse on the trail is long and gentle, whatever it was dug through" {
  var ground = even_slope(each(Cover.meadow, Cover.crag))
  for step in traverse { ground.dig(step) }
  expect effort_of(ground, Rockfall(), traverse) == Effort { distance: 1896, steepness: 45 }
}

test "one stone on the trail is stepped over, but two bury it" {
  // Stones stay where they're put on a slope that leans the other way.
  var ground = Ground(spot => Patch { cover: :meadow, level: -100 * spot.row })
  var rockfall = Rockfall(), rng = random.new(1)
  for step in traverse { ground.dig(step) }
  rockfall.dislodge(ground, traverse[2], edit rng)
  expect effort_of(ground, rockfall, traverse).distance == 1896
  rockfall.dislodge(ground, traverse[2], edit rng)
  expect effort_of(ground, rockfall, traverse).distance == 632 + 1390 + 632
}

test "trampling makes a shortcut easier, up to a point" {
  (hikers, distance) = each((10, 1050), (20, 900), (90, 900))
  var ground = even_slope(:scree)
  for _ in 0..hikers {
    for spot in straight_up { ground.trample(spot) }
  }

  expect effort_of(ground, Rockfall(), straight_up).distance == distance
}

test "a washed-out step is as rough as a buried one, and no rougher for being both" {
  var ground = Ground(spot => Patch { cover: :meadow, level: -100 * spot.row })
  var rockfall = Rockfall(), rng = random.new(1)
  for step in traverse { ground.dig(step) }
  ground.wash_out(traverse[3])
  for _ in 0..each(0, 2) { rockfall.dislodge(ground, traverse[3], edit rng) }
  expect effort_of(ground, rockfall, traverse).distance == 632 + 632 + 1390
}

test "a gully makes a shortcut rougher, and steeper to climb out of" {
  var ground = even_slope(:scree)
  for _ in 0..20 { ground.trample(straight_up[1]) }
  ground.erode(straight_up[1], 40)

  // It's 150% rough when worn, and 160% with the gully. The rises are 60, 140 and 100 cm.
  expect effort_of(ground, Rockfall(), straight_up)
    == Effort { distance: 320 + 400 + 400, steepness: 18 + 98 + 50 }
}

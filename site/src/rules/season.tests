import ./effort { effort_of }
import ./grid { Row, all_spots }
import ./ground { Cover, Patch }
import ./peaks { Peak }
import ./rain
import ./score { Fate, Score }
import ./shortcuts { find_shortcuts }
import ./slopes { climb_of, climbed, season_on, zigzag }

test "the same 25 hikers come in a month, whatever trail was built" {
  parties = [zigzag(3), zigzag(20)].map(presses => {
    season_on(:larch, presses).last_month().walks.map(walk => walk.hiker)
  })

  expect parties[0] == parties[1] and parties[0].size == 25
}

test "the ground is trampled just where hikers left the trail, and only that is gullied" {
  season = season_on(each(Peak.all), [])
  ground = season.last_month().ground
  strays = season.months
    .flat_map(month => month.walks.flat_map(walk => walk.path))
    .filter(spot => season.trail.steps[spot.row] != spot)
  trampled = Set.of(strays)
  expect all_spots().sum(spot => ground.at(spot).footfalls) == strays.size
  expect all_spots().all(spot => ground.at(spot).gully == 0 or trampled.has(spot))
  expect all_spots().any(spot => ground.at(spot).gully >= rain.real_gully)
}

test "a season loses none of the crew's stones" {
  climb = climb_of(:cinder, [])
  stones = Season(climb, Peak.cinder.seed).last_month().rockfall.stones
  expect stones.size > climb.rockfall.dislodged()
  expect stones[..climb.rockfall.dislodged()] == climb.rockfall.stones
}

// The stretches where a path is off the trail, each with the steps at its two ends.
fn departures(path: [Spot], trail: Trail) -> List<(Int, Int)> {
  on_trail = trail.steps.filter(step => path[step.row] == step).map(step => Int(step.row))
  List
    .filled_by(on_trail.size - 1, i => (on_trail[i], on_trail[i + 1]))
    .filter(((from, to)) => to > from + 1)
}

// This goes by the footsteps alone, and by the ground as the month before left it.
test "all season, every step off the trail is on a way that's cheaper to that hiker" {
  peak = each(Peak.all)
  climb = climb_of(peak, zigzag(each(5, 13)))
  var ground = climb.ground, rockfall = climb.rockfall, checked = 0
  for month in Season(climb, peak.seed).months {
    for walk in month.walks {
      expect walk.taken.all(cut => cut.scramble == effort_of(ground, rockfall, cut.path))
      for (from, to) in departures(walk.path, climb.trail) {
        taken = effort_of(ground, rockfall, walk.path[from..=to])
        skipped = effort_of(ground, rockfall, climb.trail.steps[from..=to])
        expect walk.hiker.haste * (skipped.distance - taken.distance)
          > walk.hiker.caution * (taken.steepness - skipped.steepness)
        checked += 1
      }
    }

    ground = month.ground
    rockfall = month.rockfall
  }

  expect checked > 0
}

test "no stone that the crew or a storm dislodges ever gains height" {
  peak = each(Peak.all)
  climb = climb_of(peak, zigzag(13))
  stages = [(climb.ground, climb.rockfall)]
    + Season(climb, peak.seed).months.map(month => (month.ground, month.rockfall))
  var earlier = 0
  for (ground, rockfall) in stages {
    for stone in rockfall.stones[earlier..] {
      heights = stone.path.map(spot => ground.at(spot).height())
      expect heights.reversed() == heights.sorted()
    }

    earlier = rockfall.dislodged()
  }
}

test "whatever the turns, nobody and no stone leaves the mountain, and no walk costs more than the trail" (
  peak: Peak,
  presses: List<Row>,
) {
  set_time_limit(2m)
  climb = climb_of(peak, presses.map(row => Int(row)))
  var ground = climb.ground, rockfall = climb.rockfall
  for month in Season(climb, peak.seed).months {
    whole_trail = effort_of(ground, rockfall, climb.trail.steps)
    for walk in month.walks {
      expect walk.path.all(spot => peaks.is_on_mountain(spot.column, spot.row))
      expect walk.hiker.cost(effort_of(ground, rockfall, walk.path)) <= walk.hiker.cost(whole_trail)
    }

    ground = month.ground
    rockfall = month.rockfall
  }

  for stone in rockfall.stones {
    expect stone.path.all(spot => peaks.is_on_mountain(spot.column, spot.row))
  }
}

// A climb on which the sky is as easy to cross as this cover.
fn climb_with_sky_of(cover: Cover, peak: Peak, presses: [Int]) -> Climb {
  real = peak.ground()
  ground = Ground(spot => if real.at(spot).cover == :sky {
    Patch { ..real.at(spot), cover }
  } else {
    real.at(spot)
  })

  climbed(Climb(ground, peak.seed), presses)
}

fn touches_sky(ground: Ground, path: [Spot]) -> Bool {
  path.any(spot => ground.at(spot).cover == :sky)
}

const presses_along_the_edge: List<Int> = [41, 68, 100, 138, 141]

test "no hiker cuts a corner through the sky, however easy it is to cross" {
  climb =
    climb_with_sky_of(each(Cover.crag, Cover.meadow, Cover.sky), :shepherd, presses_along_the_edge)
  real = Peak.shepherd.ground()
  walks = Season(climb, Peak.shepherd.seed).months.flat_map(month => month.walks)
  expect walks.count(walk => touches_sky(real, walk.path)) == 0
  corners = find_shortcuts(climb.ground, climb.rockfall, climb.trail)
  expect not corners.any(cut => touches_sky(real, cut.path))
}

test "a trail along the mountain's edge has the score that its other corners give it" {
  season = season_on(:shepherd, presses_along_the_edge)
  (score, rockfall) = (Score(season.trail, season.last_month()), season.last_month().rockfall)
  expect score.percent() == 33 and Fate.all.map(fate => score.steps(fate)) == [53, 78, 12, 13]
  expect (rockfall.dislodged(), rockfall.fallen) == (148, 1)
}

test "each month brings 4 runners, 10 day hikers, 7 backpackers and 4 strollers, all of them new" {
  months = season_on(:larch, []).months
  for month in months {
    expect Kind.all.map(kind => month.walks.count(walk => walk.hiker.kind == kind)) == [4, 10, 7, 4]
  }

  expect Set.of(months.flat_map(month => month.walks.map(walk => walk.hiker))).size == 100
}

test "each mountain has its own crowd, who don't set out in order of their kind" {
  parties = [Peak.larch, Peak.marmot].map(
    peak => season_on(peak, []).months[0].walks.map(walk => walk.hiker)
  )
  expect parties[0] != parties[1]
  expect parties[0] != parties[0].sorted_by(hiker => Int(hiker.kind))
}

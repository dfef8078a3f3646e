// One month of the season: a party of hikers, and then a storm.
import random { Rng }
import ./effort { effort_of }
import ./grid { Spot, is_unbroken_climb }
import ./ground { Ground, Patch }
import ./hikers { Hiker, Walk }
import ./peaks { is_on_mountain }
import ./rain
import ./shortcuts { find_shortcuts }
import ./stones { Rockfall }
import ./trail { Trail }

// The ground and the rockfall are as the month's storm left them.
pub data Month { walks: List<Walk>, ground: Ground, rockfall: Rockfall }

// Whether the month keeps the rules, given the ground and the stones that it began with. Its hikers
// choose fairly and trample just where they go. Then its storm deepens what's trampled, washes out
// the trail below gullies and may send stones down from them. Nothing else changes.
pub spec fn Month.follows(self, ground: Ground, rockfall: Rockfall, trail: Trail) -> Bool {
  @walks.size == 25
    and (every walk in @walks {
      walk.hiker.minds_both() and is_fair(walk, ground, rockfall, trail)
    })
    and @rockfall.adds_to(rockfall, @ground)
    and (every i in rockfall.stones.size..@rockfall.stones.size {
      @ground.at(@rockfall.stones[i].path[0]).gully >= 30
    })
    and every spot: Spot {
      (before, after) = (ground.at(spot), @ground.at(spot))
      after.cover == before.cover
        and after.level == before.level
        and after.is_trail == before.is_trail
        and after.footfalls
          == before.footfalls + (if before.is_trail { 0 } else { crossings(@walks, spot) })
        and rain.is_one_storm_deeper(before.gully, after.gully, after.footfalls)
        and after.is_washed_out == (before.is_washed_out or rain.is_undermined(@ground, spot))
    }
}

// Whether every step of every walk is inside the mountain's outline.
pub spec fn stays_on_mountain(walks: [Walk]) -> Bool {
  every walk in walks {
    every spot in walk.path { is_on_mountain(spot.column, spot.row) }
  }
}

// How many of the hikers set foot on a spot.
spec fn crossings(walks: [Walk], spot: Spot) -> Int { walks.count(walk => walk.path.has(spot)) }

// What a path costs a hiker, by their own weights for distance and steepness.
spec fn toll(hiker: Hiker, ground: Ground, rockfall: Rockfall, path: [Spot]) -> Int {
  effort = effort_of(ground, rockfall, path)
  hiker.haste * effort.distance + hiker.caution * effort.steepness
}

// Whether the hiker was only ever off the trail on a shortcut that's cheaper, by their own measure,
// than the stretch that it skips, and passed up none that was worth taking.
spec fn is_fair(walk: Walk, ground: Ground, rockfall: Rockfall, trail: Trail) -> Bool {
  walk.is_accounted_for(trail)
    and is_unbroken_climb(walk.path)
    and (every cut in walk.taken {
      toll(walk.hiker, ground, rockfall, cut.path) + walk.hiker.scruple
        < toll(walk.hiker, ground, rockfall, trail.steps[cut.from..=cut.to])
    })
    and every cut in find_shortcuts(ground, rockfall, trail) {
      walk.hiker.has_weighed(cut, walk.taken)
    }
}

// The brief's rule, going by the footsteps alone: wherever a hiker is off the trail from one step
// to another, their way is cheaper to them than the trail between those steps.
pub proof fn leaves_the_trail_only_for_less(
  walk: Walk,
  ground: Ground,
  rockfall: Rockfall,
  trail: Trail,
  from: Int,
  to: Int,
) {
  require is_fair(walk, ground, rockfall, trail), 0 <= from, from + 1 < to < trail.steps.size
  require every row in from..=to {
    (walk.path[row] == trail.steps[row]) == (row == from or row == to)
  }

  claim toll(walk.hiker, ground, rockfall, walk.path[from..=to])
    < toll(walk.hiker, ground, rockfall, trail.steps[from..=to])

  prove walk.path[from + 1] != trail.steps[from + 1]
  prove every cut in walk.taken {
    if cut.from < from + 1 < cut.to { cut.from == from and cut.to == to }
  }
}

pub fn pass_month(
  edit ground: Ground,
  edit rockfall: Rockfall,
  trail: Trail,
  party: [Hiker],
  edit weather: Rng,
) -> Month {
  proved require party.size == 25 and every hiker in party { hiker.minds_both() }
  claim result.follows(old ground, old rockfall, trail)
  claim result.ground == ground and result.rockfall == rockfall

  walks = hike(ground, rockfall, trail, party)
  for done, walk in walks {
    invariant every spot: Spot {
      before = (old ground).at(spot)
      ground.at(spot) == Patch { ..before, footfalls: ground.at(spot).footfalls }
        and ground.at(spot).footfalls
          == before.footfalls + if before.is_trail { 0 } else { crossings(walks[..done], spot) }
    }

    trample(edit ground, walk.path)
  }

  rain.storm(edit ground, edit rockfall, edit weather)
  Month { walks, ground, rockfall }
}

// Every walk of the season is made here.
fn hike(ground: Ground, rockfall: Rockfall, trail: Trail, party: [Hiker]) -> List<Walk> {
  claim result.size == party.size
  claim every i, walk in result {
    walk.hiker == party[i] and is_fair(walk, ground, rockfall, trail)
  }

  claim every walk in result {
    every row, spot in walk.path { spot.row == row }
  }

  shortcuts = find_shortcuts(ground, rockfall, trail)
  party.map(hiker => hiker.walk(trail, shortcuts))
}

fn trample(edit ground: Ground, path: [Spot]) {
  proved require every row, spot in path { spot.row == row }
  claim every spot: Spot {
    (before, after) = ((old ground).at(spot), ground.at(spot))
    after == Patch { ..before, footfalls: after.footfalls }
      and after.footfalls == before.footfalls + Int(not before.is_trail and path.has(spot))
  }

  for step in path { ground.trample(step) }
}

// How hard a path is to walk, before any hiker's taste comes into it.
import ./grid { Spot, run_between }
import ./ground { Ground, Patch }
import ./stones { Rockfall }

// `distance` is how many centimeters of good trail the path feels like. `steepness` is each step's
// rise times its grade, so the same height counts for more when it's gained in less room.
pub data Effort { distance: Int = 0, steepness: Int = 0 }

// This many stones in one place bury a step of trail.
const burying_pile = 2

// What rubble or a washout adds to the roughness of the trail.
const damage_roughness = 120

pub fn is_buried(rockfall: Rockfall, step: Spot) -> Bool {
  claim result == (rockfall.resting_at(step) >= 2)

  rockfall.pile_at(step) >= burying_pile
}

fn roughness_at(ground: Ground, rockfall: Rockfall, spot: Spot) -> Int {
  spec here = ground.at(spot)

  // A sound step of trail is the easiest thing to walk on. Rubble, a washout and the open slope are
  // all rougher, however the numbers are tuned.
  claim if here.is_trail and not here.is_washed_out and rockfall.resting_at(spot) < 2 {
    result == 100
  } else {
    result > 100
  }

  // Off the trail, it goes by the wear of boots and rain.
  claim if not here.is_trail { result == wild_roughness(here) }

  patch = ground.at(spot)
  if not patch.is_trail { return wild_roughness(patch) }
  if patch.is_washed_out or is_buried(rockfall, spot) { 100 + damage_roughness } else { 100 }
}

// Boots wear away up to half of what makes the ground rougher than a trail, so one shortcut invites
// the next. A gully makes it rougher again.
fn wild_roughness(patch: Patch) -> Int {
  worn_away = (patch.cover.roughness - 100) * min(patch.footfalls, 20) / 40
  patch.cover.roughness - worn_away + patch.gully / 4
}

pub proof fn boots_smooth_the_ground_and_gullies_roughen_it(patch: Patch, other: Patch) {
  require patch.cover == other.cover

  claim if patch.gully == other.gully and patch.footfalls > other.footfalls {
    wild_roughness(patch) <= wild_roughness(other)
  }

  claim if patch.gully == other.gully and patch.footfalls >= 3 and other.footfalls == 0 {
    wild_roughness(patch) < wild_roughness(other)
  }

  claim if patch.footfalls == other.footfalls and patch.gully >= other.gully + 30 {
    wild_roughness(patch) > wild_roughness(other)
  }
}

spec fn distance_of_step(ground: Ground, rockfall: Rockfall, from: Spot, to: Spot) -> Int {
  run_between(from, to) * roughness_at(ground, rockfall, to) / 100
}

spec fn steepness_of_step(ground: Ground, from: Spot, to: Spot) -> Int {
  rise = ground.at(to).level - ground.at(to).gully - (ground.at(from).level - ground.at(from).gully)
  rise * rise / run_between(from, to)
}

pub fn effort_of(ground: Ground, rockfall: Rockfall, path: [Spot]) -> Effort {
  // Every step counts once toward each.
  claim result.distance
    == range_list(1, path.size).sum(i => distance_of_step(ground, rockfall, path[i - 1], path[i]))
  claim result.steepness
    == range_list(1, path.size).sum(i => steepness_of_step(ground, path[i - 1], path[i]))

  // No way feels shorter than 2 m for each row that it climbs, or less steep than level ground.
  claim result.distance >= 200 * (path.size - 1) and result.steepness >= 0

  var effort = Effort {}
  for i in 1..path.size {
    (from, to) = (path[i - 1], path[i])
    run = run_between(from, to)
    rise = ground.at(to).height() - ground.at(from).height()
    effort.distance += run * roughness_at(ground, rockfall, to) / 100
    effort.steepness += rise * rise / run
  }

  effort
}

// How hard a path is to walk, before any hiker's taste comes into it.
import ./grid { Spot, run_between }
import ./ground { Ground, Patch }
import ./stones { Rockfall }

// `distance` is how many centimeters of good trail the path feels like. `steepness` is each step's
// rise times its grade, so the same height counts for more when it's gained in less room.
pub data Effort { distance: Int = 0, steepness: Int = 0 }

// This many stones in one place bury a step of trail.
const burying_pile = 2

// What rubble or a washout adds to the roughness of the trail.
const damage_roughness = 120

pub fn is_buried(rockfall: Rockfall, step: Spot) -> Bool { rockfall.pile_at(step) >= burying_pile }

fn roughness_at(ground: Ground, rockfall: Rockfall, spot: Spot) -> Int {
  patch = ground.at(spot)
  if not patch.is_trail { return wild_roughness(patch) }
  if patch.is_washed_out or is_buried(rockfall, spot) { 100 + damage_roughness } else { 100 }
}

// Boots wear away up to half of what makes the ground rougher than a trail, so one shortcut invites
// the next. A gully makes it rougher again.
fn wild_roughness(patch: Patch) -> Int {
  worn_away = (patch.cover.roughness - 100) * min(patch.footfalls, 20) / 40
  patch.cover.roughness - worn_away + patch.gully / 4
}

pub fn effort_of(ground: Ground, rockfall: Rockfall, path: [Spot]) -> Effort {
  var effort = Effort {}
  for i in 1..path.size {
    (from, to) = (path[i - 1], path[i])
    run = run_between(from, to)
    rise = ground.at(to).height() - ground.at(from).height()
    effort.distance += run * roughness_at(ground, rockfall, to) / 100
    effort.steepness += rise * rise / run
  }

  effort
}

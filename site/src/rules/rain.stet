// What a storm does to the ground that hikers have broken.
import random { Rng }
import ./grid { Spot, cell_count }
import ./ground { Ground, Patch }
import ./stones { Rockfall }

// These are in centimeters. A gully that's deep enough to count washes out the trail at its foot.
pub const real_gully = 30
const deepest_gully = 90

// The turf holds until this many hikers have crossed it.
const breaking_footfalls = 3

pub fn storm(edit ground: Ground, edit rockfall: Rockfall, edit rng: Rng) {
  deepen_gullies(edit ground)
  for spot in grid.all_spots() {
    patch = ground.at(spot)
    if patch.gully < real_gully { continue }
    if rng.below(60) < patch.cover.looseness { rockfall.dislodge(ground, spot, edit rng) }
    for lower in spot.below() {
      if ground.at(lower).is_trail { ground.wash_out(lower) }
    }
  }
}

// Water gathers as it runs down a worn line, so a long shortcut cuts deepest at its foot.
fn deepen_gullies(edit ground: Ground) {
  var runoff = List.filled(cell_count, 0)
  for spot in reverse grid.all_spots() {
    patch = ground.at(spot)
    if patch.footfalls < breaking_footfalls { continue }
    water = runoff[spot.index()] + 1
    ground.erode(spot, erosion(patch, water))
    for lower in spot.below() { runoff[lower.index()] = max(runoff[lower.index()], water) }
  }
}

fn erosion(patch: Patch, water: Int) -> Int {
  depth = min(patch.footfalls, 24) * (4 + min(water, 16)) / 14
  max(min(depth, deepest_gully - patch.gully), 0)
}

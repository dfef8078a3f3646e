// What a storm does to the ground that hikers have broken.
import random { Rng }
import ./grid { Spot, cell_count }
import ./ground { Ground, Patch }
import ./stones { Rockfall }

// These are in centimeters. A gully that's deep enough to count washes out the trail at its foot.
pub const real_gully = 30
const deepest_gully = 90

// The turf holds until this many hikers have crossed it.
const breaking_footfalls = 3

// Whether a gully has grown as one storm should grow it: by something if three hikers have crossed
// it and it's under 90 cm, though not past that, and otherwise not at all.
pub spec fn is_one_storm_deeper(before: Int, after: Int, footfalls: Int) -> Bool {
  if footfalls >= 3 and before < 90 { before < after <= 90 } else { after == before }
}

// Whether it's a step of trail at the foot of a gully of 30 cm.
pub spec fn is_undermined(ground: Ground, spot: Spot) -> Bool {
  ground.at(spot).is_trail
    and any upper: Spot { spot.is_just_below(upper) and ground.at(upper).gully >= 30 }
}

pub fn storm(edit ground: Ground, edit rockfall: Rockfall, edit rng: Rng) {
  // It deepens trampled ground and washes out the trail below gullies, and changes nothing else.
  claim every spot: Spot {
    (before, after) = ((old ground).at(spot), ground.at(spot))
    after == Patch { ..before, gully: after.gully, is_washed_out: after.is_washed_out }
      and is_one_storm_deeper(before.gully, after.gully, before.footfalls)
      and after.is_washed_out == (before.is_washed_out or is_undermined(ground, spot))
  }

  // No stone is lost or moved. New ones start in gullies, and go down the ground that's left.
  claim rockfall.adds_to(old rockfall, ground)
  claim every stone in rockfall.stones[old rockfall.stones.size..] {
    ground.at(stone.path[0]).gully >= 30
  }

  deepen_gullies(edit ground)
  spec deepened = ground
  for done, spot in grid.all_spots() {
    invariant is_washed_out_up_to(done, deepened, ground)
    invariant rockfall.adds_to(old rockfall, deepened)
    invariant every stone in rockfall.stones[old rockfall.stones.size..] {
      deepened.at(stone.path[0]).gully >= 30
    }

    patch = ground.at(spot)
    if patch.gully < real_gully { continue }
    if rng.below(60) < patch.cover.looseness { rockfall.dislodge(ground, spot, edit rng) }
    wash_out_below(edit ground, spot)
  }
}

// Whether the trail is washed out below the gullies in this many cells, and all else is as it was.
spec fn is_washed_out_up_to(cells: Int, before: Ground, after: Ground) -> Bool {
  every spot: Spot {
    is_hit = before.at(spot).is_trail and any upper: Spot {
      spot.is_just_below(upper) and before.at(upper).gully >= 30 and upper.index() < cells
    }

    after.at(spot)
      == Patch { ..before.at(spot), is_washed_out: before.at(spot).is_washed_out or is_hit }
  }
}

fn wash_out_below(edit ground: Ground, gully: Spot) {
  claim every spot: Spot {
    before = (old ground).at(spot)
    is_hit = before.is_trail and spot.is_just_below(gully)
    ground.at(spot) == Patch { ..before, is_washed_out: before.is_washed_out or is_hit }
  }

  foot = gully.below()
  for done, lower in foot {
    invariant every spot: Spot {
      before = (old ground).at(spot)
      is_hit = before.is_trail and foot[..done].has(spot)
      ground.at(spot) == Patch { ..before, is_washed_out: before.is_washed_out or is_hit }
    }

    if ground.at(lower).is_trail { ground.wash_out(lower) }
  }
}

// Water gathers as it runs down a worn line, so a long shortcut cuts deepest at its foot.
fn deepen_gullies(edit ground: Ground) {
  claim every spot: Spot {
    (before, after) = ((old ground).at(spot), ground.at(spot))
    after == Patch { ..before, gully: after.gully }
      and is_one_storm_deeper(before.gully, after.gully, before.footfalls)
  }

  var runoff = List.filled(cell_count, 0)
  for left, spot in reverse grid.all_spots() {
    invariant runoff.size == cell_count and every water in runoff { water >= 0 }
    invariant every other: Spot {
      (before, after) = ((old ground).at(other), ground.at(other))
      after == Patch { ..before, gully: after.gully }
        and if other.index() < left {
          after.gully == before.gully
        } else {
          is_one_storm_deeper(before.gully, after.gully, before.footfalls)
        }
    }

    patch = ground.at(spot)
    if patch.footfalls < breaking_footfalls { continue }
    water = runoff[spot.index()] + 1
    ground.erode(spot, erosion(patch, water))
    for lower in spot.below() { runoff[lower.index()] = max(runoff[lower.index()], water) }
  }
}

fn erosion(patch: Patch, water: Int) -> Int {
  depth = min(patch.footfalls, 24) * (4 + min(water, 16)) / 14
  max(min(depth, deepest_gully - patch.gully), 0)
}

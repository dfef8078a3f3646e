// Who comes up the trail, and when they leave it.
import random { Rng }
import ./effort { Effort }
import ./grid { Spot }
import ./shortcuts { Shortcut }
import ./trail { Trail }

// Haste is how much someone minds distance, and caution is how much they mind steepness. Scruple is
// how much a shortcut has to save before they'll step off the trail for it.
pub table Kind | label: Str     | per_month: Int | haste: Int | caution: Int | scruple: Int {
  runner       | "Fell runners" | 4              | 12         | 15           | 36_000
  day_hiker    | "Day hikers"   | 10             | 10         | 30           | 33_000
  backpacker   | "Backpackers"  | 7              | 10         | 50           | 28_000
  stroller     | "Strollers"    | 4              | 8          | 75           | 16_000
}

pub data Hiker { kind: Kind, haste: Int, caution: Int, scruple: Size }

// No two hikers are quite alike.
pub fn Hiker.new(kind: Kind, edit rng: Rng) -> Hiker {
  Hiker {
    kind,
    haste: kind.haste * rng.between(80, 120),
    caution: kind.caution * rng.between(80, 120),
    scruple: kind.scruple * rng.between(70, 130),
  }
}

// This is the hiker's own measure of a path.
pub fn Hiker.cost(self, effort: Effort) -> Int {
  @haste * effort.distance + @caution * effort.steepness
}

fn Hiker.saving(self, shortcut: Shortcut) -> Int {
  @cost(shortcut.by_trail) - @cost(shortcut.scramble)
}

// `path` is where the hiker was in each row.
pub data Walk { hiker: Hiker, path: List<Spot>, taken: List<Shortcut> }

// Whether the hiker's every footstep is on the trail, or else on a shortcut that they took.
pub spec fn Walk.is_accounted_for(self, trail: Trail) -> Bool {
  @path.size == trail.steps.size and every row, spot in @path {
    spot == trail.steps[row] or any cut in @taken { cut.path.has(spot) }
  }
}

// At each step, the hiker takes the shortcut from there that saves the most, if it's worth it.
pub fn Hiker.walk(self, trail: Trail, shortcuts: [Shortcut]) -> Walk {
  proved require every cut in shortcuts { cut.fits(trail) }
  claim result.hiker == self and result.is_accounted_for(trail)
  claim every cut in result.taken {
    shortcuts.has(cut) and @cost(cut.scramble) < @cost(cut.by_trail)
  }

  // Nobody who has a shortcut worth taking keeps to the trail all the way.
  claim every cut in shortcuts { @saving(cut) <= @scruple or not result.taken.is_empty() }

  tempting = shortcuts.filter(cut => @saving(cut) > @scruple)
  var path: List<Spot> = [trail.steps[0]]
  var taken = List<Shortcut>()
  while path.size < trail.steps.size {
    invariant if taken.is_empty() {
      every cut in tempting { cut.from >= path.size - 1 }
    }

    row = path.size - 1
    if tempting.filter(cut => cut.from == row).max_by(cut => @saving(cut)) is some(best) {
      path.extend(best.path[1..])
      taken.push(best)
    } else {
      path.push(trail.steps[row + 1])
    }
  }

  Walk { hiker: self, path, taken }
}
